test "saved choices are refused if they pin a box twice" {
  expect json.try_decode<Choices>(`{"slots":6,"pinned":["A","B"],"banned":[]}`) is not none
  expect json.try_decode<Choices>(`{"slots":6,"pinned":["A","A"],"banned":[]}`) is none
}

test "two tabs' pins make the room grow, as far as the largest shelf" {
  before = Choices { slots: 1 }
  after = Choices { slots: 1, pinned: ["Mine"] }
  theirs = List.filled_by(max_slots, i => "Box {i}")
  expect Choices { slots: 11, pinned: theirs[1..] }.with_change(before, after)
    == Choices { slots: 12, pinned: theirs[1..] + ["Mine"] }

  full = Choices { slots: 12, pinned: theirs }
  expect full.with_change(before, after) == full
}
