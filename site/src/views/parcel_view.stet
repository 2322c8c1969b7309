// One parcel: how it's packed and what it costs, or why it's oversize.
import icons { Icon }
import ../drawing/pieces
import ../report/notation { Notation }
import ../report/parcels { Packing, Parcel, Reason }
import ../rules/pricing { Quote }
import ../rules/shop { Line, Zone }
import ../state/choosing
import ./pictures { OpenBox }

pub view ParcelView(parcel: Parcel, notation: Notation) {
  <div class="parcel">
    match parcel.fate {
      :boxed(packing) => <Turntable packing={packing}/>
      :oversize(reason, _) => <NoFit reason={reason}/>
    }
    <div class="slip">
      <Contents lines={parcel.lines} notation={notation}/>
      match parcel.fate {
        :boxed(packing) => <Receipt quote={packing.quote} zone={parcel.zone} notation={notation}/>
        :oversize(_, priced_by) => <OversizeReceipt
          cost={parcel.cost}
          zone={parcel.zone}
          priced_by={priced_by}
          notation={notation}
        />
      }
    </div>
  </div>
}

view Turntable(packing: Packing) {
  var camera = pictures.usual_camera(packing.carton.inside)
  var is_dragging = false
  var packed: Int = packing.items.size
  live all = pieces.pieces_of(packing.items, packing.layout)

  fn turn(right: F64, down: F64) {
    @camera.turn -= right
    @camera.tilt = (@camera.tilt + down).clamp(5.0, 88.0)
  }

  <figure class="turntable">
    <div
      class="stage"
      tabindex="0"
      role="img"
      aria-label="The packed box. Drag it, or press the arrow keys, to turn it."
      on.pointerdown={@is_dragging = event.button == 0}
      on.pointermove={if @is_dragging { turn(event.dx / 2.0, event.dy / 2.0) }}
      on.pointerup={@is_dragging = false}
      on.pointercancel={@is_dragging = false}
      on.keydown.left.prevent={turn(-15.0, 0.0)}
      on.keydown.right.prevent={turn(15.0, 0.0)}
      on.keydown.up.prevent={turn(0.0, -10.0)}
      on.keydown.down.prevent={turn(0.0, 10.0)}
    >
      <OpenBox camera={@camera} pieces={@all[..@packed]}/>
    </div>
    <figcaption>"Drag to turn. The pale shells are padding."</figcaption>
    if @all.size > 1 {
      <div class="steps">
        <input type="range" aria-label="Packing step" min="1" max={@all.size} value={edit @packed}/>
        <output>"Step {@packed} of {@all.size}: {@all[@packed - 1].item.name}"</output>
      </div>
    }
  </figure>
}

view NoFit(reason: Reason) {
  <div class="no-fit"><Icon name={icons.package_x}/><p>{reason.sentence()}</p></div>
}

view Contents(lines: [Line], notation: Notation) {
  colors = pieces.colors_by_sku(lines.map(line => line.product))

  <ul class="contents">
    for line in lines key line.product.sku {
      product = line.product
      <li class="series-{colors[product.sku]}">
        <strong>{parcels.counted(line)}</strong>
        <small>
          {notation.size(product.size)}
          if product.padding > 0 { ", padded {notation.length(product.padding)}" }
        </small>
      </li>
    }
  </ul>
}

view Receipt(quote: Quote, zone: Zone?, notation: Notation) {
  cost = quote.cost

  <dl class="receipt">
    <div><dt>"Box"</dt><dd>{notation.price(cost.boxes)}</dd></div>
    <div><dt>"Postage on goods"</dt><dd>{notation.price(cost.postage)}</dd></div>
    <div class="air">
      <dt>"Postage on empty space"</dt><dd>{notation.price(cost.air_postage)}</dd>
    </div>
    <div class="air"><dt>"Filler"</dt><dd>{notation.price(cost.filler)}</dd></div>
    <Total cost={cost.total()} zone={zone} notation={notation}/>
  </dl>
  <p class="billing">{parcels.billing(quote, notation)}</p>
}

view OversizeReceipt(cost: Int, zone: Zone?, priced_by: Text?, notation: Notation) {
  <dl class="receipt">
    <Total cost={cost} zone={zone} notation={notation}/>
  </dl>
  <p class="billing">
    if priced_by is some(box) {
      "That's its cost in {box}, the dearest box that it fits. "
      if choosing.current.banned.has(box) { "{box} is banned, but still counts. " }
      "Your oversize charge is less, and would reward a lineup for leaving it out."
    } else {
      "That's your oversize charge, and it counts toward the yearly cost."
    }
  </p>
}

view Total(cost: Int, zone: Zone?, notation: Notation) {
  <div class="total">
    <dt>"Each order{parcels.to_zone(zone)}"</dt><dd>{notation.price(cost)}</dd>
  </div>
}
