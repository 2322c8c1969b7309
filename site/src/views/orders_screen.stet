import browser
import icons { Icon }
import extra/data_table { DataTable }
import widgets/dialog
import ../report/order_rows { OrderRow }
import ../report/parcels { Parcel }
import ../report/report { Report }
import ./parcel_view { ParcelView }

live columns = [
  data_table.column("id", "Order"),
  data_table.column("items", "Items", cell_class: "wrap"),
  data_table.column("box", "Box", filter: true),
  data_table.column("percent_full", "Full", searchable: false),
  data_table.column("empty_space", "Empty space", searchable: false),
  data_table.column("cost", "Cost", searchable: false),
  data_table.column("zone", "Zone", filter: true),
]

pub view OrdersScreen(report: Report) {
  var opened: OrderRow? = none
  live rows = order_rows.all(report)
  live has_zones = report.study.tariff.has_zones()
  live shown_columns = @columns.filter(column => @has_zones or column.field != "zone")
  live table = data_table.table(@rows, row => row.id, @shown_columns)

  <header class="screen-header">
    <hgroup>
      <h1>"Every order"</h1>
      <p>
        "Each goes in the lineup's cheapest box that holds it. Open one to see how it's packed."
      </p>
    </hgroup>
    <button
      on.click={Files.download(File([order_rows.to_csv(@rows, @has_zones)], "orders-by-box.csv"))}
    >
      <Icon name={icons.download}/>"Download all as CSV"
    </button>
  </header>
  <section class="panel">
    <DataTable table={@table} label="Orders by box">
      view cell(row, field) {
        match field {
          "id" => <button
            class="link row-link"
            aria-label="Open order {row.id}"
            on.click={@opened = row}
          >
            {row.id}
          </button>
          "percent_full" => if row.percent_full is some(percent) { "{percent}%" }
          "empty_space" => if row.empty_space is some(cents) { "{report.notation().price(cents)}" }
          "cost" => "{report.notation().price(row.cost)}"
          else => "{@table.cell_text(row, field)}"
        }
      }
    </DataTable>
  </section>
  if @opened is some(row) {
    <OrderDialog report={report} row={row} on.close={@opened = none}/>
  }
}

view OrderDialog(report: Report, row: OrderRow, on.close) {
  parcel = Parcel(report, row.place, report.study.orders[row.position].basket)

  <dialog.Dialog class="order-dialog" aria-label="Order {row.id}" on.close={on.close()}>
    <div class="row title">
      <h2>"Order {row.id}: {row.box}"</h2>
      <button class="ghost icon end" aria-label="Close" on.click={on.close()}>
        <Icon name={icons.x}/>
      </button>
    </div>
    <ParcelView parcel={parcel} notation={report.notation()}/>
  </dialog.Dialog>
}
