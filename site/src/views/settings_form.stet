import ../reading/settings { Currency, Settings }
import ../reading/units { Units }
import ../state/entries

pub view SettingsForm() {
  var draft = entries.current.settings

  task follow_entries {
    restart on entries.current.settings

    @draft = entries.current.settings
  }

  fn save() { entries.set_settings(@draft) }

  (units, sign) = (@draft.units, @draft.currency.sign)
  saved = entries.current.settings

  <section class="panel">
    <h2>"Settings"</h2>
    <div class="settings">
      <Setting
        label="Days of orders"
        hint="How long the past orders cover. Costs are scaled from this to a year."
      >
        <input inputmode="numeric" value={edit @draft.days} on.change={save()}/>
      </Setting>
      <Setting
        label="Padding ({units.length_unit})"
        hint="Goes on every face of each product that gives none of its own."
      >
        <input inputmode="decimal" value={edit @draft.padding} on.change={save()}/>
      </Setting>
      <Setting
        label="Filler ({sign} per {units.bulk_unit})"
        hint="The paper or air pillows for the space that's left."
      >
        <input inputmode="decimal" value={edit @draft.filler_price} on.change={save()}/>
      </Setting>
      <Setting
        label="Oversize charge ({sign})"
        hint="The whole cost of sending an order that fits no stocked box."
      >
        <input inputmode="decimal" value={edit @draft.oversize_charge} on.change={save()}/>
      </Setting>
      <Setting
        label="Bulk divisor"
        hint="The {units.length_unit}³ that are billed as 1 {units.weight_unit}, for rates that give none of their own."
      >
        <input inputmode="numeric" value={edit @draft.divisor} on.change={save()}/>
      </Setting>
      <Setting
        label="Cardboard ({units.length_unit})"
        hint="Its thickness. Carriers measure the outside, and round each side up."
      >
        <input inputmode="decimal" value={edit @draft.wall} on.change={save()}/>
      </Setting>
      <Setting
        label="Longest box ({units.length_unit})"
        hint="The search doesn't choose a box with a longer inside side. Leave it blank for no limit."
      >
        // If this optional were tied with `edit`, an entry that's refused would blank the limit.
        <input
          inputmode="decimal"
          value={saved.longest_box}
          on.change={entries.set_settings(Settings { ..@draft, longest_box: value })}
        />
      </Setting>
      <Setting label="Usual zone" hint="For orders that give no zone, if the rates have zones.">
        <input value={edit @draft.usual_zone} on.input={save()}/>
      </Setting>
      <Setting label="Units" hint="A cell or a heading can name its own, as in “weight (oz)”.">
        <select value={units} on.change={entries.set_units(value)}>
          for choice in Units.all { <option value={choice.name}>{choice.label}</option> }
        </select>
      </Setting>
      <Setting label="Currency" hint="Only the sign changes.">
        <select value={edit @draft.currency} on.change={save()}>
          for choice in Currency.all { <option value={choice.name}>{choice.sign}</option> }
        </select>
      </Setting>
    </div>
    // It isn't refused, since a very large one is how to say that bulk isn't billed.
    if not saved.units.suits_divisor(saved.divisor) {
      <p class="alert warning odd-divisor" role="status">
        "{saved.divisor} isn't a usual divisor for {saved.units.label.lower_ascii()}. Check that it isn't for the other units."
      </p>
    }
  </section>
}

view Setting(label: Str, hint: Str, children: view()) {
  <div>
    <label>{label} children()</label>
    <small class="muted">{hint}</small>
  </div>
}
