// The lineup, drawn to scale on a shelf.
import icons { Icon }
import ../drawing/camera
import ../drawing/pieces { color_count }
import ../report/notation { Notation }
import ../report/report { Slot }
import ../state/choosing
import ./choice_controls { PinAndBan }
import ./pictures { ClosedBox }

pub view Shelf(slots: [Slot], notation: Notation, selected: Size, on.select: Text) {
  largest =
    slots.filter_map(slot => slot.carton.map(carton => camera.diagonal(carton.inside))).max()
  scale = 165.0 / (largest else 1.0)

  <ul class="shelf" aria-label="The lineup">
    for slot in slots {
      <li
        class="slot series-{slot.place % color_count}"
        class.oversize={slot.carton is none}
        class.banned={choosing.current.banned.has(slot.name())}
      >
        <button
          class="plain pick"
          aria-label="Show {slot.name()}"
          aria-pressed={slot.place == selected}
          on.click={on.select(slot.name())}
        >
          <span class="stand">
            if slot.carton is some(carton) {
              <ClosedBox size={carton.inside} scale={scale} key={carton.name}/>
            } else {
              <Icon name={icons.package_x}/>
            }
          </span>
          <Label slot={slot} notation={notation}/>
        </button>
        if slot.carton is some(carton) { <PinAndBan name={carton.name}/> }
      </li>
    }
  </ul>
}

view Label(slot: Slot, notation: Notation) {
  <span class="shelf-label">
    <strong class="slot-name">{slot.name()}</strong>
    <span class="slot-size">
      if slot.carton is some(carton) { {notation.size(carton.inside)} } else { "In none of these" }
    </span>
    <span class="gauge"><span style.width="{slot.percent_full}%"></span></span>
    <span class="slot-use">
      {slot.orders.with_noun("order", "orders")}
      if slot.carton is not none and slot.orders > 0 { ", {slot.percent_full}% full" }
    </span>
    <span class="slot-cost">"{notation.money(slot.yearly_cost)} a year"</span>
  </span>
}
