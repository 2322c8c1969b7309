import test_tabs { css }
import ../tiny_store { open_tiny_store, search }

with test_tabs

test "the shelf shows each box's orders, fill and yearly cost" {
  tab = open_tiny_store()
  expect tab.texts(css("h1")) == ["With 3 box sizes, shipping costs $303 a year"]
  expect tab.texts(css(".headline p"))
    == ["$395 less than the boxes you stock today. Based on 6 orders in 73 days, or 30 a year."]
  expect tab.texts(css(".slot-name")) == ["Cube", "Flat", "Big", "Oversize"]
  expect tab.texts(css(".slot-size"))[..3] == ["5 × 5 × 5 in", "10 × 8 × 2 in", "10 × 10 × 6 in"]
  expect tab.texts(css(".slot-use"))
    == ["3 orders, 100% full", "1 order, 50% full", "1 order, 55% full", "1 order"]

  // $67.50 and $58.50 are rounded opposite ways, so that the four add up to $303.
  expect tab.texts(css(".slot-cost")) == ["$68 a year", "$27 a year", "$58 a year", "$150 a year"]
}

fn width_of(points: Str) -> F64 {
  xs = points.split(' ')
    .list()
    .map(point => point.cut(',').0.to_float() else panic("that's a number"))
  (xs[1] - xs[0]).round()
}

test "a box that's twice as long is drawn twice as long" {
  tab = open_tiny_store()
  fronts = [1, 3].map(
    place => tab.attribute(css(".slot:nth-child({place}) .cardboard .face-side"), "points") else ""
  )
  expect fronts.map(points => width_of(points)) == [46.0, 91.0]
}

test "a lineup that costs more than today's says so" {
  tab = open_tiny_store()
  tab.click("Catalog")
  for name in ["Cube", "Flat", "Big", "Huge"] { tab.click("Ban {name}") }
  search(tab)
  tab.click("Lineup")
  expect tab.texts(css("h1 em")) == ["$900 a year"]
  expect tab.texts(css(".headline strong")) == ["$202 more than the boxes you stock today."]
}
