test "saved choices are refused if they pin a box twice" {
  expect json.try_decode<Choices>(`{"slots":6,"pinned":["A","B"],"banned":[]}`) is not none
  expect json.try_decode<Choices>(`{"slots":6,"pinned":["A","A"],"banned":[]}`) is none
}
