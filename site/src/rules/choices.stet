// What staff ask of a search. Boxes are known by name here, so that choices outlast a new catalog.
import json { Json }

pub const max_slots = 12
pub type Slots = Int where 1 <= it <= max_slots

pub type Choices {
  pub readonly slots: Slots = 6,
  pub readonly pinned: List<Text> = [],
  pub readonly banned: List<Text> = [],
}
  // Some lineup always meets the choices.
  claim @pinned.size <= @slots
  // allow(slow-guard): there are at most 12 pins.
  claim every name in @pinned { not @banned.has(name) }

pub Choices is Json

pub fn Choices.new() -> Choices { Choices {} }

// Returns false if every slot is already pinned.
pub fn Choices.pin(edit self, name: Str) -> Bool {
  claim result == (old @pinned.has(name) or old @pinned.size < @slots)
  claim if result { @pinned.has(name) } else { identical(self, old self) }

  if @pinned.has(name) { return true }
  if @pinned.size == @slots { return false }
  @release(name)
  @pinned.push(name)
  true
}

pub fn Choices.ban(edit self, name: Str) {
  claim @banned.has(name)

  @release(name)
  @banned.push(name)
}

pub fn Choices.release(edit self, name: Str) {
  @pinned.retain(other => other != name)
  @banned.retain(other => other != name)
}

// Returns false if the pinned boxes wouldn't have room.
pub fn Choices.set_slots(edit self, slots: Slots) -> Bool {
  if slots < @pinned.size { return false }
  @slots = slots
  true
}

// Forgets the boxes that aren't among `names`.
pub fn Choices.keep_only(edit self, names: [Text]) {
  @pinned.retain(name => names.has(name))
  @banned.retain(name => names.has(name))
}

// The order in which boxes were pinned or banned makes no difference.
pub fn Choices.is_same_as(self, other: Choices) -> Bool {
  @slots == other.slots
    and @pinned.sorted() == other.pinned.sorted()
    and @banned.sorted() == other.banned.sorted()
}
