// What staff ask of a search. Boxes are known by name here, so that choices outlast a new catalog.
import json { Json }

pub const max_slots = 12
pub type Slots = Int where 1 <= it <= max_slots

pub type Choices {
  pub readonly slots: Slots = 6,
  pub readonly pinned: List<Text> = [],
  pub readonly banned: List<Text> = [],
}
  // Some lineup always meets the choices.
  claim @pinned.size <= @slots
  // allow(slow-guard): there are at most 12 pins.
  claim every name in @pinned { not @banned.has(name) }
  // A box that was pinned twice would be stocked twice.
  // allow(slow-guard): there are at most 12 pins.
  claim every later in 0..@pinned.size {
    every earlier in 0..later { @pinned[earlier] != @pinned[later] }
  }

pub Choices is Json

pub fn Choices.new() -> Choices { Choices {} }

pub spec fn Choices.differs_only_in(self, name: Str, before: Choices) -> Bool {
  @slots == before.slots and every other: Text {
    other == name
      or (@pinned.has(other) == before.pinned.has(other)
        and @banned.has(other) == before.banned.has(other))
  }
}

// Returns false if every slot is already pinned.
pub fn Choices.pin(edit self, name: Str) -> Bool {
  claim result == (old @pinned.has(name) or old @pinned.size < @slots)
  claim if result { @pinned.has(name) } else { identical(self, old self) }
  claim @differs_only_in(name, old self)

  if @pinned.has(name) { return true }
  if @pinned.size == @slots { return false }
  @release(name)
  @pinned.push(name)
  true
}

pub fn Choices.ban(edit self, name: Str) {
  claim @banned.has(name) and @differs_only_in(name, old self)

  @release(name)
  @banned.push(name)
}

pub fn Choices.release(edit self, name: Str) {
  claim not @pinned.has(name) and not @banned.has(name) and @differs_only_in(name, old self)

  @pinned.retain(other => other != name)
  @banned.retain(other => other != name)
}

// Returns false if the pinned boxes wouldn't have room.
pub fn Choices.set_slots(edit self, slots: Slots) -> Bool {
  claim result == (slots >= old @pinned.size)
  claim identical(self, Choices { ..old self, slots: if result { slots } else { old @slots } })

  if slots < @pinned.size { return false }
  @slots = slots
  true
}

// The order in which boxes were pinned or banned makes no difference.
pub fn Choices.is_same_as(self, other: Choices) -> Bool {
  // Otherwise a change wouldn't be offered a new search, and its run would replace another.
  claim if result {
    @slots == other.slots and every name: Text {
      @pinned.has(name) == other.pinned.has(name) and @banned.has(name) == other.banned.has(name)
    }
  }

  @slots == other.slots
    and @pinned.sorted() == other.pinned.sorted()
    and @banned.sorted() == other.banned.sorted()
}

// One of the things that staff choose: the shelf room, or whether a box is pinned or banned.
pub type Choice = room | box(Text)

spec fn Choices.agrees_on(self, name: Text, other: Choices) -> Bool {
  @pinned.has(name) == other.pinned.has(name) and @banned.has(name) == other.banned.has(name)
}

pub fn Choices.differences(self, other: Choices) -> List<Choice> {
  claim result.has(:room) == (@slots != other.slots)
  claim every name: Text { result.has(:box(name)) == not @agrees_on(name, other) }

  names = only_in_one(@pinned, other.pinned) + only_in_one(@banned, other.banned)
  var found = names.map(name => Choice.box(name))
  if @slots != other.slots { found.push(:room) }
  found
}

fn only_in_one(these: [Text], those: [Text]) -> List<Text> {
  these.filter(name => not those.has(name)) + those.filter(name => not these.has(name))
}

// Has what `other` does for each of `which`. The room grows if the pins need it, and a pin of
// `other`'s is only left out if the largest shelf is full.
pub fn Choices.adopting(self, which: [Choice], other: Choices) -> Choices {
  claim every name: Text {
    if which.has(:box(name)) {
      result.banned.has(name) == other.banned.has(name)
        and (result.pinned.has(name) == other.pinned.has(name)
          or (other.pinned.has(name) and result.pinned.size == max_slots))
    } else {
      result.agrees_on(name, self)
    }
  }

  claim result.slots == max(if which.has(:room) { other.slots } else { @slots }, result.pinned.size)

  var pinned = @pinned.filter(name => not which.has(:box(name)))
    + other.pinned.filter(name => which.has(:box(name)))
  pinned.truncate(max_slots)
  banned = @banned.filter(name => not which.has(:box(name)))
    + other.banned.filter(name => which.has(:box(name)))
  slots = if which.has(:room) { other.slots } else { @slots }
  Choices { slots: max(slots, pinned.size), pinned, banned }
}

// Makes the change from `before` to `after`, which another tab may have made to other choices.
pub fn Choices.with_change(self, before: Choices, after: Choices) -> Choices {
  // No pin or ban is lifted, or added, for a box that the change didn't touch.
  claim every name: Text {
    if before.agrees_on(name, after) { result.agrees_on(name, self) }
  }

  @adopting(before.differences(after), after)
}
