// A finished search, and the figures that the page shows about it.
import ../reading/settings { Settings }
import ../rules/plan { Group, Plan }
import ../rules/search { ShelfOption }
import ../rules/shop { Carton, Line, Zone }
import ../rules/study { Study }
import ../rules/yearly
import ../rules/zone_shares
import ./notation { Notation }
import ./request { Request }

pub data Findings { request: Request, lineup: List<Size>, plan: Plan, options: List<ShelfOption> }

pub fn Findings.new(study: Study, request: Request) -> Findings {
  options = search.shelf_options(study, request.choices, request.limit?.hundredths())
  lineup = search.lineup_among(options, request.choices)
  Findings { request, plan: Plan(study, lineup), lineup, options }
}

// `settings` are those that the search was run with, which staff may have changed since. The study
// may be from an earlier search, whose settings differed only in the longest box.
pub data Report { settings: Settings, study: Frozen<Study>, findings: Findings }

pub fn Report.notation(self) -> Notation { Notation(@settings) }

pub fn Report.yearly(self, cents: Int) -> Int { yearly.dollars(cents, @settings.days) }
pub fn Report.yearly_total(self) -> Int { @yearly(@findings.plan.cost.total()) }

pub fn Report.yearly_with(self, lineup: [Size]) -> Int {
  @yearly(plan.lineup_cents(@study, lineup))
}

fn Report.all_boxes(self) -> List<Size> { List.filled_by(@study.cartons.size, box => box) }

pub fn Report.yearly_floor(self) -> Int { @yearly_with(@all_boxes()) }

pub fn Report.stocked_today(self) -> List<Size> {
  @all_boxes().filter(box => @study.cartons[box].is_stocked_today)
}

pub fn Report.is_too_long(self, box: Size) -> Bool {
  @study.cartons[box].is_too_long(@findings.request.limit?.hundredths())
}

pub fn Report.too_long_count(self) -> Size { @all_boxes().count(box => @is_too_long(box)) }

// Returns none if the catalog doesn't say which boxes are stocked today.
pub fn Report.yearly_saving(self) -> Int? {
  today = @stocked_today()
  if today.is_empty() { none } else { @yearly_with(today) - @yearly_total() }
}

// One place on the shelf. The last has no carton, and is for the oversize orders.
pub data Slot {
  key place: Size,
  carton: Carton?,
  orders: Size,
  percent_full: Int,
  yearly_cost: Int,
}

pub fn Slot.name(self) -> Text { @carton?.name else "Oversize" }

pub fn Report.slots(self) -> List<Slot> {
  groups = @findings.plan.groups
  costs = yearly.dollars_of_each(groups.map(group => group.cost.total()), @settings.days)
  List.filled_by(groups.size, place => Slot {
    place,
    carton: groups[place].box.map(box => @study.cartons[box]),
    orders: groups[place].orders.size,
    percent_full: @percent_full(groups[place]),
    yearly_cost: costs[place],
  })
}

// The zone is none if the rates name no zones.
pub data ZoneCost { zone: Zone?, orders: Size, yearly_cost: Int }

pub fn Report.zone_costs(self) -> List<ZoneCost> {
  shares = zone_shares.of(@study, @findings.lineup)
  costs = yearly.dollars_of_each(shares.map(share => share.cents), @settings.days)
  List.filled_by(shares.size, at => ZoneCost {
    zone: shares[at].zone,
    orders: shares[at].orders,
    yearly_cost: costs[at],
  })
}

fn Report.percent_full(self, group: Group) -> Int {
  box = group.box else return 0
  filled = group.orders.sum(order => i128(padded_volume(@study.basket_of(order).lines)))
  percent(filled, i128(@study.cartons[box].inside.volume()) * group.orders.size)
}

pub fn padded_volume(lines: [Line]) -> Int {
  lines.sum(line => line.product.padded().volume() * line.quantity)
}

pub fn percent(part: i128, whole: i128) -> Int {
  if whole == 0 { 0 } else { Int((part * 100 + whole / 2) / whole) }
}
