// The lineups that have been found so far, side by side.
import fields
import extra/data_table
import ../report/breakdown { Part }
import ../report/report { Report }
import ../report/request { Request }
import ../report/runs { Contender }
import ../state/session
import ./cost_panels { CostBar, Key }

// `at` is a place among the contenders.
pub data CompareRow { at: Int, title: Text, oversize: Int, air: Int, total: Int }
pub CompareRow is fields.Fields

fn rows_for(all: [Contender]) -> List<CompareRow> {
  List.filled_by(all.size, at => {
    (title, oversize, costs) = (all[at].title, all[at].oversize, all[at].costs)
    CompareRow { at, title, oversize, air: costs.empty_space(), total: costs.total() }
  })
}

live columns = [
  data_table.column("title", "Lineup", cell_class: "wrap"),
  data_table.column(
    "bar",
    "What it pays for",
    width: 300,
    cell_class: "wide-only",
    has_data: false,
  ),
  data_table.column("oversize", "Oversize"),
  data_table.column("air", "Empty space"),
  data_table.column("total", "Yearly cost"),
  data_table.column("difference", "Against current", numeric: true, has_data: false),
]

pub view CompareScreen(report: Report) {
  live all = runs.contenders(session.history, report)
  live dearest = @all.map(it => it.costs.total()).max() else 0
  live table = data_table.table(rows_for(@all), row => row.title, @columns)
  notation = report.notation()

  <header class="screen-header">
    <hgroup>
      <h1>"Compare lineups"</h1>
      <p>
        "Each is priced on the same orders and rates, oversize orders included. Pin or ban a box and run the search to add another."
      </p>
    </hgroup>
  </header>
  <section class="panel">
    <data_table.Table table={@table} label="Lineups">
      view cell(row, field) {
        match field {
          "title" => <Description contender={@all[row.at]} report={report}/>
          "bar" => <CostBar costs={@all[row.at].costs} full_width={@dearest}/>
          "oversize" => <span class="left-out">{row.oversize.with_noun("order", "orders")}</span>
          "air" => <span class="air">{notation.money(row.air)}</span>
          "total" => <b class="total">{notation.money(row.total)}</b>
          else => <span class="change">
            {notation.difference(row.total - report.yearly_total())}
          </span>
        }
      }
    </data_table.Table>
    <div class="row legend wide-only">
      for part in Part.all { <Key part={part}/> }
    </div>
    <p class="floor">
      "The shaded boxes aren't in the current lineup. "
      "Stocking the whole catalog would cost {notation.money(report.yearly_floor())} a year, and no lineup can beat that."
    </p>
  </section>
}

view Description(contender: Contender, report: Report) {
  current = report.findings.lineup.map(box => report.study.cartons[box].name)

  <div class="description">
    <div class="row">
      <strong>{contender.title}</strong>
      if contender.run is some(run) {
        if contender.is_current {
          <span class="badge primary">"Current"</span>
        } else {
          <button
            class="link"
            aria-label="Go back to {contender.title}"
            disabled={session.run.running}
            on.click={session.go_back_to(run.request())}
          >
            "Go back to it"
          </button>
        }
        <small class="asked">{summary(run.request())}</small>
      }
    </div>
    <div class="row boxes">
      for name in contender.boxes {
        <span class="box" class.differs={not current.has(name)}>{name}</span>
      }
    </div>
  </div>
}

fn summary(request: Request) -> Text {
  choices = request.choices
  var text = "Room for {choices.slots}"
  if request.limit is some(limit) { text += " · longest box {limit.text()}" }
  if not choices.pinned.is_empty() { text += " · pinned {choices.pinned.join(", ")}" }
  if not choices.banned.is_empty() { text += " · banned {choices.banned.join(", ")}" }
  text
}
