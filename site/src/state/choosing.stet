// The pins, the bans and the shelf room for the next search, which all the tabs share.
import storage
import widgets/toasts
import ../rules/choices { Choice, Choices, Slots }
import ./sharing

live saved = storage.slot("choices", Choices(), on.outside_change: disown())
live shared = sharing.shared("choices", @saved, Choices.with_change)

pub live current: Choices = @shared.value

// The choices that this tab was the last to change, and how it left things.
var own = Set<Choice>()
var last_set = Choices()

fn disown() {
  for choice in @last_set.differences(@current) { _ = @own.swap_remove(choice) }
}

pub fn set(choices: Choices) {
  for choice in @current.differences(choices) { @own.add(choice) }
  @last_set = choices
  @shared.set(choices)
}

pub fn toggle_pin(name: Str) {
  var choices = copy @current
  if choices.pinned.has(name) {
    choices.release(name)
  } else if not choices.pin(name) {
    toasts.show("Every place on the shelf is pinned. Unpin a box, or add room.", kind: :warning)
  }

  set(choices)
}

pub fn toggle_ban(name: Str) {
  var choices = copy @current
  if choices.banned.has(name) { choices.release(name) } else { choices.ban(name) }
  set(choices)
}

pub fn set_slots(slots: Slots) {
  var choices = copy @current
  if not choices.set_slots(slots) {
    toasts.show("That's too little room for the pinned boxes. Unpin one first.", kind: :warning)
  }

  set(choices)
}

// Takes back what this tab has changed since it searched, and keeps what other tabs have.
pub fn without_own_changes(searched: Choices) -> Choices {
  changed = @current.differences(searched)
  @current.adopting(changed.filter(choice => @own.has(choice)), searched)
}
