import random
import ../reading/inputs { Inputs }
import ../reading/settings { BoxLength }
import ../reading/units { Units }
import ../rules/arrangement { is_arrangement }
import ../rules/choices { Choices }
import ../rules/surcharge { Surcharge }
import ../sample/sample
import ../testing/mug_and_oar
import ../testing/searching { report_for }
import ../testing/tiny_store { tiny_inputs }
import ./catalog_rows
import ./order_rows
import ./parcels
import ./runs { Run }

test "each packing that's shown for the sample store fits the box that it's shown in" {
  report = report_for(sample.store())
  for place, box in report.findings.lineup {
    for batch in parcels.batches_at(report, place) {
      :boxed(packing) = parcels.Parcel(report, place, batch.basket).fate else panic("it has a box")
      expect is_arrangement(packing.items, packing.layout, report.study.cartons[box].inside)
    }
  }
}

// The catalog adds up its own costs, which no claim covers.
test "each swap in the sample's catalog costs what a plan for that lineup does" {
  set_time_limit(120s)
  report = report_for(sample.store())
  swaps = catalog_rows.all(report).filter(row => not report.findings.lineup.has(row.box))
  expect swaps.size == 40
  for row in swaps {
    kept = report.findings.lineup.filter(box => row.replaces != report.study.cartons[box].name)
    cost = report.yearly(Plan(report.study, kept + [row.box]).cost.total())
    expect kept.size == 5 and row.swap_cost == cost - report.yearly_total()
  }
}

test "a 21st run pushes out the oldest" {
  earlier = List.filled_by(20, i => {
    var choices = Choices()
    choices.ban("Box {i}")
    Run { number: i + 1, choices, boxes: ["Cube"] }
  })

  kept = runs.with_latest(earlier, report_for(tiny_inputs()))
  expect kept.map(run => run.number) == List.filled_by(20, i => i + 2)
}

test "the largest numbers that can be entered don't overflow" {
  inputs = Inputs {
    products: "A,1000,1000,500,9000,0\nB,1000,1000,1000,10000,100",
    orders: List.filled_by(10_000, i => "{i},A").join("\n") + "\nlast,B,1000000",
    boxes: "Vast,1000,1000,1000,100000",
    rates: "10000,100000",
    settings: Settings { days: 1, wall: 0, divisor: 100_000, filler_price: 100_000 },
  }

  report = report_for(inputs)
  expect report.slots().map(slot => (slot.orders, slot.percent_full)) == [(10_000, 50), (1, 0)]
  expect (catalog_rows.all(report).size, order_rows.all(report).size) == (1, 10_001)
}

type FewRuns = List<List<Text>> where it.size < 20

test "a search forgets no run with other choices, whatever boxes it has" (lineups: FewRuns) {
  earlier = List.filled_by(lineups.size, i => {
    var choices = Choices()
    choices.ban("Box {i}")
    Run { number: i + 1, choices, boxes: lineups[i] }
  })

  kept = runs.with_latest(earlier, report_for(tiny_inputs()))
  expect kept.size == earlier.size + 1 and kept[..earlier.size] == earlier
}

// Crate is the only box that costs more than the charge, and the lineup has no room for it.
test "what oversize orders are said to add is what the year saves without the dear box" (
  days: yearly.Days,
  oars: u8,
  crate_cents: u16,
) {
  var inputs = mug_and_oar.store()
  inputs.settings.days = days
  inputs.orders += List.filled_by(oars, i => "\n{i},OAR").join("")
  inputs.boxes = "Cube,5,5,5,0.50"
  without = report_for(inputs)
  inputs.boxes += "\nCrate,32,10,10,{crate_cents / 100}.{Int(crate_cents % 100).zero_pad(2)}"
  report = report_for(inputs)

  added = Surcharge(report.study, [0])
  saved = report.yearly_with([0]) - without.yearly_total()
  expect (report.yearly(added.cents) - saved).abs() <= 1
  expect (added.orders, added.worst_box())
    == if crate_cents > 2500 { (Int(oars) + 1, some(1)) } else { (0, none) }
}

// Two of these are the same length, and two are the same number.
table Shelf   | units: Units | longest_box: BoxLength? | micrometers: Int? {
  any_inches  | :imperial    | none                    | none
  any_metric  | :metric      | none                    | none
  inches      | :imperial    | 14                      | 355_600
  a_bit_more  | :imperial    | 14.01                   | 355_854
  same_number | :metric      | 14                      | 140_000
  same_length | :metric      | 35.56                   | 355_600
}

data Search { shelf: Shelf, has_pin: Bool, has_ban: Bool, has_more_room: Bool }

fn Search.is_repeat_of(self, other: Search) -> Bool {
  Search { ..self, shelf: other.shelf } == other and @shelf.micrometers == other.shelf.micrometers
}

fn Search.report(self, base: Report) -> Report {
  var choices = Choices()
  if @has_pin { expect choices.pin("Cube") }
  if @has_ban { choices.ban("Huge") }
  if @has_more_room { expect choices.set_slots(7) }
  var report = copy base
  report.settings.units = @shelf.units
  report.settings.longest_box = @shelf.longest_box
  report.findings.request = Request(choices, report.settings)
  report
}

test "a search removes only a run with its pins, bans, room and limit, or the oldest beyond 20" (
  seed: u64,
) {
  var draw = random.new(seed)
  base = report_for(tiny_inputs())
  var kept = List<Run>(), model = List<(Int, Search)>()
  for _ in 0..40 {
    asked = Search {
      shelf: Shelf.all[draw.below(Shelf.all.size)],
      has_pin: draw.chance(0.5),
      has_ban: draw.chance(0.5),
      has_more_room: draw.chance(0.5),
    }

    number = model.first_where(it => it.1.is_repeat_of(asked))?.0
      else ((model.map(it => it.0).max() else 0) + 1)
    model.retain(it => not it.1.is_repeat_of(asked))
    model.push((number, asked))
    if model.size > 20 { _ = model.remove(0) }

    report = asked.report(base)
    kept = runs.with_latest(kept, report)
    expect kept.map(run => run.number) == model.map(it => it.0)
    expect kept.filter(run => run.is_shown_by(report)).map(run => run.number) == [number]
  }

  // A tab that couldn't save them adds them all later.
  expect runs.with_change([], [], kept).map(run => Run { ..run, number: 0 })
    == kept.map(run => Run { ..run, number: 0 })
}
