import random
import test_tabs { BrowserTab, css, open_tab, role, wait }
import ./testing/mug_and_oar
import ./testing/page { chips, open_store, reload, search, set, shelf, yearly_cost }

with test_tabs

fn two_tabs() -> (BrowserTab, BrowserTab) {
  first = open_store(mug_and_oar.with_crate())
  second = open_tab("/")
  wait(1s)
  (first, second)
}

test "a ban and its run outlast a pin in another tab" {
  set_time_limit(120s)
  (first, second) = two_tabs()
  first.click("Ban Cube")
  search(first)
  expect shelf(first) == ["Tube", "Crate", "Oversize"]
  expect yearly_cost(first) == "$228 a year"
  expect (chips(second), yearly_cost(second)) == (["Banned: Cube"], "$13 a year")
  expect second.is_visible("Run the search")

  second.click("Pin Tube")
  search(second)
  for tab in [first, second] {
    reload(tab)
    expect (chips(tab), yearly_cost(tab)) == (["Pinned: Tube", "Banned: Cube"], "$228 a year")
    tab.click(role(:tab, "Compare"))
    expect tab.texts(css(".description strong")) == ["Run 1", "Run 2", "Run 3"]
    expect tab.texts(css(".asked"))
      == ["Room for 6", "Room for 6 · banned Cube", "Room for 6 · pinned Tube · banned Cube"]
  }
}

test "a tab's results are told apart from the runs that another tab has made since" {
  set_time_limit(120s)
  (first, second) = two_tabs()
  first.click("Ban Cube")
  search(first)
  expect first.texts(css(".since-last")) == ["Run 2 costs $215 more than run 1."]
  expect second.texts(css(".since-last")) == ["Run 1 costs $215 less than run 2."]
  second.click(role(:tab, "Compare"))
  expect second.texts(css(".description :is(.badge, button)")) == ["Current", "Go back to it"]

  // With only order A, run 1 is replaced by one that has just Cube.
  first.click("Allow Cube")
  first.click("Your data")
  first.type("Past orders", "A,MUG")
  search(first)
  expect second.texts(css(".total")) == ["$225", "$228"]
  expect second.count(css(".description .badge")) == 0
  second.click(role(:tab, "Lineup"))
  expect (yearly_cost(second), second.count(css(".since-last"))) == ("$13 a year", 0)
}

test "Discard takes back a tab's own changes, and not another's" {
  set_time_limit(120s)
  (first, second) = two_tabs()
  first.click("Ban Cube")
  wait(1s)
  expect first.is_visible("Discard") and not second.is_visible("Discard")
  second.click("Pin Tube")
  second.click("One size fewer")
  second.click("Discard")
  wait(1s)
  for tab in [first, second] {
    expect chips(tab) == ["Banned: Cube"] and tab.is_visible("Room for 6 sizes")
  }

  second.click("Pin Cube")
  wait(1s)
  expect chips(first) == ["Pinned: Cube"] and not first.is_visible("Discard")
}

test "two tabs that search at once both keep their runs" {
  set_time_limit(120s)
  (first, second) = two_tabs()
  first.click("Ban Cube")
  first.click("Run the search")
  second.click("Ban Tube")
  expect first.is_visible("Stop")
  search(second)
  expect (yearly_cost(first), yearly_cost(second)) == ("$228 a year", "$440 a year")
  expect first.is_visible("Run the search") and not first.is_visible("Discard")
  for tab in [first, second] {
    tab.click(role(:tab, "Compare"))
    expect tab.texts(css(".description strong")) == ["Run 1", "Run 2", "Run 3"]
    expect tab.texts(css(".total")).sorted() == ["$13", "$228", "$440"]
  }
}

test "a tab that has missed another's news still keeps its ban and its run" {
  set_time_limit(120s)
  tab = open_store(mug_and_oar.with_crate())
  banned = `{"slots":6,"pinned":[],"banned":["Cube"]}`
  tab.store(:local, "choices", banned, is_heard: false)
  runs = "[\{\"number\":2,\"choices\":{banned},\"boxes\":[\"Tube\",\"Crate\"]}]"
  tab.store(:local, "runs", runs, is_heard: false)
  tab.click("Pin Tube")
  search(tab)
  tab.click(role(:tab, "Compare"))
  expect tab.texts(css(".description strong")) == ["Run 2", "Run 3"]
  expect tab.texts(css(".asked"))
    == ["Room for 6 · banned Cube", "Room for 6 · pinned Tube · banned Cube"]
}

test "a pin and a run that couldn't be saved make way for another tab's, and none is lost" {
  set_time_limit(120s)
  (first, second) = two_tabs()
  for _ in 0..5 { first.click("One size fewer") }
  first.set_storage_full(true)
  first.click("Pin Cube")
  search(first)
  first.set_storage_full(false)
  second.click("Pin Tube")
  search(second)
  expect chips(first) == ["Pinned: Tube", "Pinned: Cube"] and first.is_visible("Room for 2 sizes")

  search(first)
  second.click(role(:tab, "Compare"))
  expect second.texts(css(".description strong")) == ["Run 1", "Run 2", "Run 3", "Run 4"]
  expect second.texts(css(".asked"))[1..]
    == ["Room for 1 · pinned Tube", "Room for 1 · pinned Cube", "Room for 2 · pinned Tube, Cube"]
}

test "a tab that once couldn't save keeps its own table, and follows another tab's" {
  set_time_limit(120s)
  (first, second) = two_tabs()
  for tab in [first, second] { tab.click("Your data") }
  first.set_storage_full(true)
  first.type("Past orders", "A,MUG")
  first.set_storage_full(false)
  second.type("Carrier rates", "30,5")
  wait(1s)
  expect (first.value("Carrier rates"), first.value("Past orders")) == ("30,5", "A,MUG")
  expect first.has_text(css(".alert"), "a reload will lose it")

  first.type("Past orders", "A,MUG,2")
  wait(1s)
  for tab in [first, second] {
    expect (tab.value("Carrier rates"), tab.value("Past orders")) == ("30,5", "A,MUG,2")
    expect tab.count(css(".alert")) == 0
    reload(tab)
    tab.click("Your data")
    expect (tab.value("Carrier rates"), tab.value("Past orders")) == ("30,5", "A,MUG,2")
  }
}

// What's saved, by name, and what each of two tabs has changed but couldn't save.
type Model { saved: Map<Text, Text>, unsaved: List<Map<Text, Text>> = [Map(), Map()] }

fn Model.shown_in(self, tab: Int) -> Map<Text, Text> {
  var shown = @saved
  for name, value in @unsaved[tab] { shown[name] = value }
  shown
}

fn Model.change(edit self, tab: Int, name: Str, value: Str, is_full: Bool) {
  @unsaved[tab][name] = value
  saved = copy @saved
  @unsaved[tab].retain((other, it) => saved.get(other) != it)
  if not is_full {
    @saved = @shown_in(tab)
    @unsaved[tab].clear()
  }
}

const boxes: List<Text> = ["Cube", "Tube", "Crate"]

fn choices_in(tab: BrowserTab) -> Map<Text, Text> {
  var found: Map<Text, Text> = Map.of(boxes, box => (box, ""))
  for box in boxes {
    for verb in ["Pin", "Ban"] {
      if tab.attribute("{verb} {box}", "aria-pressed") == "true" { found[box] = verb }
    }
  }

  found["room"] = tab.texts(css(".shelf-room span")).join("")
  found
}

// Compare lists the pins and the bans in the order that they were made, so this sorts them.
fn run_for(choices: Map<Text, Text>) -> Text {
  lists = ["Pin", "Ban"].map(verb => boxes.filter(box => choices[box] == verb).join(" "))
  "{choices["room"].cut_last(' ').0}: {lists.join(" / ")}"
}

fn runs_in(tab: BrowserTab) -> List<Text> {
  tab.click(role(:tab, "Compare"))
  titles = tab.texts(css(".description strong"))
  expect Set.of(titles).size == titles.size
  runs = tab.texts(css(".asked")).map(asked => {
    parts = asked.split_text(" · ").list()
    lists = ["pinned", "banned"].map(word => {
      names = parts.first_where(part => part.starts_with(word)) else ""
      boxes.filter(box => names.contains(box)).join(" ")
    })

    "{parts[0]}: {lists.join(" / ")}"
  })

  tab.click(role(:tab, "Catalog"))
  runs.sorted()
}

test "whatever two tabs choose and search, even with no room to save, neither undoes the other" {
  set_time_limit(240s)
  var draw = random.new(u64(each(0..8)))
  (first, second) = two_tabs()
  tabs = [first, second]
  for tab in tabs { tab.click(role(:tab, "Catalog")) }
  var choices = Model { saved: Map.of(boxes, box => (box, "")) }
  choices.saved["room"] = "Room for 6 sizes"
  var runs = Model { saved: Map.of([run_for(choices.saved)], run => (run, "kept")) }

  for _ in 0..12 {
    (at, is_full) = (draw.below(2), draw.below(3) == 0)
    (tab, shown) = (tabs[at], choices.shown_in(at))
    tab.set_storage_full(is_full)
    match draw.below(6) {
      0 => {
        reload(tab)
        tab.click(role(:tab, "Catalog"))
        choices.unsaved[at].clear()
        runs.unsaved[at].clear()
        runs.change(at, run_for(choices.saved), "kept", is_full)
      }
      1 => {
        room = if shown["room"] == "Room for 6 sizes" { 7 } else { 6 }
        tab.click(if room == 7 { "One size more" } else { "One size fewer" })
        choices.change(at, "room", "Room for {room} sizes", is_full)
      }
      else => {
        (verb, box) = (["Pin", "Ban"][draw.below(2)], boxes[draw.below(3)])
        tab.click("{verb} {box}")
        choices.change(at, box, if shown[box] == verb { "" } else { verb }, is_full)
      }
    }

    if draw.below(2) == 0 and tab.is_visible("Run the search") {
      search(tab)
      runs.change(at, run_for(choices.shown_in(at)), "kept", is_full)
    }

    tab.set_storage_full(false)
    wait(1s)
    for i, it in tabs { expect choices_in(it) == choices.shown_in(i) }
  }

  for i, tab in tabs { expect runs_in(tab) == runs.shown_in(i).keys().sorted() }
}

// The last stands for the settings.
const fields: List<Text> = [
  "Products", "Past orders", "Box catalog", "Carrier rates", "Days of orders",
]

fn entries_in(tab: BrowserTab) -> Map<Text, Text> {
  Map.of(fields, field => (field, tab.value(field)))
}

test "whatever two tabs enter, even with no room to save, each saves only what it changed" {
  set_time_limit(240s)
  var draw = random.new(u64(each(0..4)))
  (first, second) = two_tabs()
  tabs = [first, second]
  for tab in tabs { tab.click("Your data") }
  var model = Model { saved: entries_in(first) }

  for step in 1..=16 {
    (at, is_full, field) = (draw.below(2), draw.below(2) == 0, fields[draw.below(fields.size)])

    // Some steps put back what's saved, which leaves that table to follow the other tab again.
    saved = copy model.saved[field]
    text: Text = if model.shown_in(at)[field] != saved and step % 2 == 0 { saved } else { "{step}" }

    tabs[at].set_storage_full(is_full)
    if field == "Days of orders" { set(tabs[at], field, text) } else { tabs[at].type(field, text) }
    model.change(at, field, text, is_full)
    tabs[at].set_storage_full(false)
    wait(1s)
    for i, tab in tabs { expect entries_in(tab) == model.shown_in(i) }
  }

  reload(first)
  first.click("Your data")
  expect entries_in(first) == model.saved
}
