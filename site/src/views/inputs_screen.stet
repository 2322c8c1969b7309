// Where staff paste their four tables.
import icons { Icon }
import uploads
import extra/code_view
import ../reading/inputs { Source, Status }
import ../reading/sheet { Problem }
import ../state/entries
import ./settings_form { SettingsForm }

const problems_shown = 4

type Wording { title: Text, one: Text, many: Text, hint: Text }

fn wording(source: Source) -> Wording {
  match source {
    :products => Wording {
      title: "Products",
      one: "product",
      many: "products",
      hint: "sku, length, width, height, weight, and if you like, padding and name.",
    }
    :orders => Wording {
      title: "Past orders",
      one: "order",
      many: "orders",
      hint: "order, sku, and if you like, quantity and zone. Set the days they cover below.",
    }
    :boxes => Wording {
      title: "Box catalog",
      one: "box",
      many: "boxes",
      hint: "box, inside length, width, height, price, and if you like, weight and stocked.",
    }
    :rates => Wording {
      title: "Carrier rates",
      one: "rate",
      many: "rates",
      hint: "up to (a weight), price, and if you like, service, divisor, and the zones and size rules below.",
    }
  }
}

pub view InputsScreen() {
  <header class="screen-header">
    <hgroup>
      <h1>"Your data"</h1>
      <p>"Paste from a spreadsheet, or drop a CSV file on a table. Nothing leaves this browser."</p>
    </hgroup>
    <div class="row">
      <button on.click={entries.clear()}>"Clear the tables"</button>
      <button on.click={entries.load_sample()}>"Load the sample store"</button>
    </div>
  </header>
  if entries.is_unsaved {
    <p class="alert warning" role="alert">
      "The browser couldn't save this data. You can still search it, but a reload will lose it."
    </p>
  }
  <div class="sources">
    for source in Source.all { <SourceCard source={source}/> }
  </div>
  <SettingsForm/>
  <ZonesAndSizeRules/>
}

view ZonesAndSizeRules() {
  unit = if entries.current.settings.units == :metric { "centimeters" } else { "inches" }

  <section class="panel">
    <hgroup>
      <h2>"Zones and size rules"</h2>
      <p>
        "These columns are only read under their headings, and a blank size rule means none. Sizes are a box's outside, with each side rounded up, and one that's on a limit isn't over it."
      </p>
    </hgroup>
    <dl class="card-columns">
      <div>
        <dt>"zone"</dt>
        <dd>
          "Give it for every rate or for none, and write “all” for one that serves every zone. An order can give it on any of its lines, or else takes the usual zone."
        </dd>
      </div>
      <div>
        <dt>"Zone 2, Zone 3 and so on"</dt>
        <dd>
          "Each zone's price, in place of price and zone. A blank means that the rate doesn't serve that zone."
        </dd>
      </div>
      <div><dt>"Weight Not Over"</dt><dd>"The same as up to."</dd></div>
      <div>
        <dt>"bulk over"</dt>
        <dd>"A volume in cubic {unit}. A parcel that's no larger goes by its weight alone."</dd>
      </div>
      <div>
        <dt>"max length"</dt>
        <dd>"The rate doesn't take a parcel whose longest side is over this."</dd>
      </div>
      <div>
        <dt>"fee and fee over"</dt>
        <dd>"The fee is added when the longest side is over that length. Give both or neither."</dd>
      </div>
    </dl>
  </section>
}

view SourceCard(source: Source) {
  var text: Text = entries.current.text_of(source)
  live status = entries.reading.status(source)

  // The field needs a var of its own, which has to follow an opened file, an Undo or another tab.
  task follow_entries {
    restart on entries.current.text_of(source)

    @text = entries.current.text_of(source)
  }

  words = wording(source)

  <uploads.DropZone
    class="panel source source-{source.name}"
    on.files={entries.open_files(source, value)}
  >
    <header class="row">
      <h2>{words.title}</h2>
      <StatusBadge
        status={@status}
        words={words}
        is_waiting={source == :orders and not entries.reading.status(:products).is_ready()}
      />
      <uploads.FileButton
        class="ghost small end"
        accept=".csv,.tsv,.txt"
        multiple={false}
        aria-label="Open a file of {words.many}"
        on.files={entries.open_files(source, value)}
      >
        <Icon name={icons.folder_open}/>"Open a file"
      </uploads.FileButton>
    </header>
    <small class="muted">"Columns: {words.hint}"</small>
    <code_view.CodeField
      aria-label={words.title}
      indent={"\t"}
      value={edit @text}
      marks={marks(@text, @status.problems)}
      on.input={entries.set_text(source, @text)}
    />
    if not @status.unused.is_empty() {
      <small class="warning">"Columns that aren't used: {@status.unused.join(", ")}"</small>
    }
    if not @status.problems.is_empty() { <Problems problems={@status.problems}/> }
  </uploads.DropZone>
}

fn marks(text: Str, problems: [Problem]) -> List<code_view.Mark> {
  if problems.is_empty() { return [] }
  lines = text.lines()
  first_few(problems).filter_map(problem => lines.get(problem.line - 1)
    .map(line => code_view.Mark { line: problem.line, start: 0, end: line.size }))
}

fn first_few(problems: [Problem]) -> [Problem] { problems[..min(problems.size, problems_shown)] }

view StatusBadge(status: Status, words: Wording, is_waiting: Bool) {
  if not status.problems.is_empty() {
    <span class="badge danger">{status.problems.size.with_noun("problem", "problems")}</span>
  } else if status.count > 0 {
    <span class="badge success">{status.count.with_noun(words.one, words.many)}</span>
  } else {
    <span class="badge warning">
      if is_waiting { "Waiting for the products" } else { "None yet" }
    </span>
  }
}

view Problems(problems: [Problem]) {
  <ul class="problems">
    for i, problem in first_few(problems) key i {
      <li><strong>"Line {problem.line}: "</strong>{problem.message}</li>
    }
    if problems.size > problems_shown {
      <li>"And {(problems.size - problems_shown).with_commas()} more."</li>
    }
  </ul>
}
