// The pins, the bans and the shelf room for the next search.
import storage
import widgets/toasts
import ../rules/choices { Choices, Slots }

live saved = storage.slot("choices", Choices(), shows_notice: false)

pub var current: Choices = @saved.value

pub fn toggle_pin(name: Str) {
  if @current.pinned.has(name) {
    @current.release(name)
  } else if not @current.pin(name) {
    toasts.show("Every place on the shelf is pinned. Unpin a box, or add room.", kind: :warning)
  }

  @saved.set(@current)
}

pub fn toggle_ban(name: Str) {
  if @current.banned.has(name) { @current.release(name) } else { @current.ban(name) }
  @saved.set(@current)
}

pub fn set_slots(slots: Slots) {
  if not @current.set_slots(slots) {
    toasts.show("That's too little room for the pinned boxes. Unpin one first.", kind: :warning)
  }

  @saved.set(@current)
}

pub fn go_back_to(choices: Choices) {
  @current = choices
  @saved.set(@current)
}
