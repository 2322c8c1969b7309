// The controls that pin and ban boxes, and that set the shelf room.
import icons { Icon }
import ../rules/choices { max_slots }
import ../rules/study { Study }
import ../state/choosing

pub view PinAndBan(name: Str) {
  is_pinned = choosing.current.pinned.has(name)
  is_banned = choosing.current.banned.has(name)

  <div class="pin-and-ban">
    <button
      class="ghost small pin"
      aria-label="Pin {name}"
      aria-pressed={is_pinned}
      data-tip="Always stock this box"
      on.click={choosing.toggle_pin(name)}
    >
      <Icon name={icons.pin}/>"Pin"
    </button>
    <button
      class="ghost small ban"
      aria-label="Ban {name}"
      aria-pressed={is_banned}
      data-tip="Never stock this box"
      on.click={choosing.toggle_ban(name)}
    >
      <Icon name={icons.ban}/>"Ban"
    </button>
  </div>
}

pub view ShelfRoom() {
  slots = choosing.current.slots

  <div class="shelf-room">
    <button
      class="icon small"
      aria-label="One size fewer"
      disabled={slots == 1}
      on.click={choosing.set_slots(slots - 1)}
    >
      <Icon name={icons.minus}/>
    </button>
    <span aria-live="polite">"Room for {slots.with_noun("size", "sizes")}"</span>
    <button
      class="icon small"
      aria-label="One size more"
      disabled={slots == max_slots}
      on.click={choosing.set_slots(slots + 1)}
    >
      <Icon name={icons.plus}/>
    </button>
  </div>
}

// A banned box leaves the shelf, so this is where its ban can be lifted.
pub view ChoiceChips(study: Study) {
  choices = choosing.current

  if choices.pinned.is_empty() and choices.banned.is_empty() { return }

  <div class="row chips">
    for name in choices.pinned {
      <button class="small pin" aria-label="Unpin {name}" on.click={choosing.toggle_pin(name)}>
        "Pinned: {chip_text(name, study)}"<Icon name={icons.x}/>
      </button>
    }
    for name in choices.banned {
      <button class="small ban" aria-label="Allow {name}" on.click={choosing.toggle_ban(name)}>
        "Banned: {chip_text(name, study)}"<Icon name={icons.x}/>
      </button>
    }
  </div>
}

fn chip_text(name: Str, study: Study) -> Text {
  if study.box_named(name) is none { "{name} (not in the catalog)" } else { name }
}
