import extra/data_table { DataTable }
import ../report/catalog_rows { CatalogRow }
import ../report/report { Report }
import ./choice_controls { PinAndBan, ShelfRoom }

live columns = [
  data_table.column("name", "Box"),
  data_table.column("volume", "Inside", searchable: false),
  data_table.column("price", "Price", searchable: false),
  data_table.column("fits", "Orders that fit", searchable: false),
  data_table.column("swap_cost", "If swapped in", searchable: false),
  data_table.column("replaces", "In place of", searchable: false),
  data_table.actions_column("Pin or ban", width: 170),
]

pub view CatalogScreen(report: Report) {
  live rows = catalog_rows.all(report)
  live table = data_table.table(@rows, row => row.name, @columns)

  <header class="screen-header">
    <hgroup>
      <h1>"The catalog"</h1>
      <p>
        "Pin a box that you have plenty of, or ban one that you can't get. “If swapped in” is the change in the yearly cost from one swap, which a search may improve on."
      </p>
    </hgroup>
    <ShelfRoom/>
  </header>
  <section class="panel">
    <DataTable table={@table} label="Boxes">
      view cell(row, field) {
        match field {
          "name" => <Name row={row} report={report}/>
          "volume" => "{report.notation().size(report.study.cartons[row.box].inside)}"
          "price" => "{report.notation().price(row.price)}"
          "swap_cost" => if row.swap_cost is some(change) {
            "{report.notation().difference(change)}"
          }
          "actions" => <PinAndBan name={row.name}/>
          else => "{@table.cell_text(row, field)}"
        }
      }
    </DataTable>
  </section>
}

view Name(row: CatalogRow, report: Report) {
  <strong>{row.name}</strong>
  if report.findings.lineup.has(row.box) { " " <span class="badge primary">"In the lineup"</span> }
  if report.study.cartons[row.box].is_stocked_today {
    " " <span class="badge">"Stocked today"</span>
  }
  if report.is_too_long(row.box) { " " <span class="badge warning">"Too long"</span> }
}
