import test_tabs { css, wait }
import ../testing/mug_and_oar { open_with_just_cube }
import ../testing/page { open_store, receipt, search, shelf, yearly_cost }
import ../testing/tiny_store { open_tiny_store }

with test_tabs

test "the shelf shows each box's orders, fill and yearly cost" {
  tab = open_tiny_store()
  expect tab.texts(css("h1")) == ["With 3 box sizes, shipping costs $303 a year"]
  expect tab.texts(css(".headline p"))
    == ["$395 less than the boxes you stock today. Based on 6 orders in 73 days, or 30 a year."]
  expect shelf(tab) == ["Cube", "Flat", "Big", "Oversize"]
  expect tab.texts(css(".slot-size"))[..3] == ["5 × 5 × 5 in", "10 × 8 × 2 in", "10 × 10 × 6 in"]
  expect tab.texts(css(".slot-use"))
    == ["3 orders, 100% full", "1 order, 50% full", "1 order, 55% full", "1 order"]

  // $67.50 and $58.50 are rounded opposite ways, so that the four add up to $303.
  expect tab.texts(css(".slot-cost")) == ["$68 a year", "$27 a year", "$58 a year", "$150 a year"]
}

fn width_of(points: Str) -> F64 {
  xs = points.split(' ')
    .list()
    .map(point => point.cut(',').0.to_float() else panic("that's a number"))
  (xs[1] - xs[0]).round()
}

test "a box that's twice as long is drawn twice as long" {
  tab = open_tiny_store()
  fronts = [1, 3].map(
    place => tab.attribute(css(".slot:nth-child({place}) .cardboard .face-side"), "points") else ""
  )
  expect fronts.map(points => width_of(points)) == [46.0, 91.0]
}

test "a lineup that costs more than today's says so" {
  tab = open_tiny_store()
  tab.click("Catalog")
  for name in ["Cube", "Flat", "Big", "Huge"] { tab.click("Ban {name}") }
  search(tab)
  tab.click("Lineup")
  expect yearly_cost(tab) == "$900 a year"
  expect tab.texts(css(".headline strong")) == ["$202 more than the boxes you stock today."]
}

test "the cost that a banned crate adds is pointed out, until it's out of the catalog" {
  set_time_limit(120s)
  tab = open_with_just_cube(mug_and_oar.with_crate())
  expect yearly_cost(tab) == "$225 a year"
  expect tab.texts(css(".surcharge")) == [
    "1 oversize order costs more than your charge of $45.00, which adds $175 a year. "
      + "An oversize order pays for the dearest box that it fits, even a banned one, "
      + "and Crate adds the most. A box stops counting when it's taken out of the catalog.",
  ]

  tab.click("Your data")
  tab.type("Box catalog", "Cube,5,5,5,1\nTube,32,3,3,2")
  search(tab)
  expect (yearly_cost(tab), tab.count(css(".surcharge"))) == ("$50 a year", 0)
  tab.click("Show Oversize")
  expect receipt(tab) == ["$45.00"]
}

// Beyond the charge, the oar costs $175 in Crate, and each tray $75 in Flat. The pole fits nothing.
test "the box that adds the most is the one whose orders add up to most, over a year" {
  set_time_limit(120s)
  var inputs = mug_and_oar.store()
  inputs.products += "\nTRAY,15,15,1,1\nPOLE,90,1,1,1"
  inputs.orders += "\nC,TRAY\nD,TRAY\nE,TRAY\nF,POLE"
  inputs.boxes = "Cube,5,5,5,0.50\nTube,32,3,3,2\nCrate,32,10,10,200\nFlat,16,16,2,114"
  inputs.settings.days = 73
  tab = open_with_just_cube(inputs)
  notice = css(".surcharge")
  expect tab.texts(notice)[0].starts_with("4 oversize orders cost more")
  expect tab.has_text(notice, "adds $2,000 a year") and tab.has_text(notice, "Flat adds the most")

  // With all five at the charge, the year would cost $1,147.50.
  expect yearly_cost(tab) == "$3,148 a year"
}

// A cube is drawn taller than any other box, and is largest when it has the shelf to itself.
test "a narrow shelf shows the top of a tall box, even while it's lifted" {
  set_time_limit(120s)
  var inputs = mug_and_oar.store()
  inputs.boxes = "Cube,12,12,12,1"
  tab = open_store(inputs)
  for width in [320, 390, 430, 800] {
    tab.resize(width, 800)
    tab.hover("Show Cube")
    wait(1s)
    expect tab.bounding_box(css(".cardboard")).y >= tab.bounding_box(css(".shelf")).y
  }
}
