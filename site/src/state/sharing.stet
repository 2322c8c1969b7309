// A saved value that several tabs work on. A tab saves only what was changed in it. If that can't
// be saved, it keeps the change for its next save, and follows the other tabs for the rest.
import json { Json }
import storage

// `saved` is the slot for `key`. The caller makes it, so that `stet check` sees which keys are
// kept. `with_change(newest, before, after)` gives `newest`, with the change from `before` to
// `after`.
pub helper shared<T: Json + Copy + Owned + Equal>(
  key: Str,
  saved: storage.slot<T>,
  with_change: fn(T, T, T) -> T,
) {
  // A slot stops hearing other tabs once a save has failed, so `saved` is never the one to save.
  live writer = storage.slot(key, saved.value, shows_notice: false)

  // What was saved when this tab made its change, and what the tab made of it.
  var unsaved: (T, T)? = none

  pub live value: T = match @unsaved {
    none => saved.value
    some((before, after)) if before == saved.value => after
    some((before, after)) => with_change(saved.value, before, after)
  }

  pub fn set(changed: T) {
    @unsaved = (saved.value, changed)
    saved.read_again()
    @writer.set(@value)
    if @writer.has_failed { return }
    saved.read_again()
    @unsaved = none
  }
}
