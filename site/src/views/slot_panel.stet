// The orders that go in one box of the lineup, with a packing for each combination of items and
// each zone.
import extra/data_table/pagination
import ../drawing/pieces
import ../report/parcels { Batch, Parcel }
import ../report/report { Report, Slot }
import ./parcel_view { ParcelView }
import ./pictures { OpenBox }

const samples_per_page = 9
const ids_shown = 8

pub view SlotPanel(report: Report, slot: Slot) {
  var page_number = 1
  var chosen = 0
  live batches = parcels.batches_at(report, slot.place)
  live page_count = @batches.size.ceil_div(samples_per_page)

  fn choose(at: Int) {
    @chosen = at
    Window.scroll_into_view("chosen-parcel")
  }

  <section class="panel slot-panel">
    <h2>
      if slot.carton is none {
        "Orders that fit none of these"
      } else {
        "What goes in {slot.name()}"
      }
    </h2>
    if @batches.get(@chosen) is some(batch) {
      first = (@page_number - 1) * samples_per_page
      <div class="workbench">
        <div class="chosen" id="chosen-parcel">
          <ParcelView
            parcel={Parcel(report, slot.place, batch.basket)}
            notation={report.notation()}
            key={batch.basket}
          />
          <p class="order-ids">{list_of_ids(batch.order_ids)}</p>
        </div>
        <div class="gallery">
          <div class="samples">
            for at in first..min(first + samples_per_page, @batches.size) {
              <Sample
                parcel={Parcel(report, slot.place, @batches[at].basket)}
                orders={@batches[at].order_ids.size}
                aria-pressed={at == @chosen}
                on.click={choose(at)}
              />
            }
          </div>
          if @page_count > 1 {
            <pagination.Pagination
              label="Packings"
              page={@page_number}
              page_count={@page_count}
              on.change={@page_number = value}
            />
          }
        </div>
      </div>
    } else if slot.carton is none {
      <p class="empty">"There are none. Every order has a box."</p>
    } else {
      <p class="empty">"No order is cheapest in this box."</p>
    }
  </section>
}

view Sample(parcel: Parcel, orders: Size, ...button) {
  <button class="plain sample" ...>
    if parcel.fate is :boxed(packing) {
      <OpenBox
        camera={pictures.usual_camera(packing.carton.inside)}
        pieces={pieces.pieces_of(packing.items, packing.layout)}
      />
    }
    <strong>"{orders.with_noun("order", "orders")}{parcels.to_zone(parcel.zone)}"</strong>
    <small>{parcels.contents(parcel.lines)}</small>
  </button>
}

fn list_of_ids(ids: [Text]) -> Text {
  if ids is [only] { return "Order {only}" }
  if ids.size <= ids_shown { return "Orders {ids.join(", ")}" }
  "Orders {ids[..ids_shown].join(", ")} and {(ids.size - ids_shown).with_commas()} more"
}
