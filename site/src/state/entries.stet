// What staff have pasted and set. It's saved as they type, and follows changes in other tabs.
import storage
import widgets/toasts
import ../reading/inputs { Inputs, Reading, Source }
import ../reading/settings { Settings }
import ../reading/units { Units }
import ../report/box_limit { BoxLimit }
import ../sample/sample
import ./sharing

live sample_store = sample.store()

live saved = storage.slot("inputs", @sample_store)
live shared = sharing.shared("inputs", @saved, Inputs.with_change)

// This has any paste that's too large to save, so that it can still be searched.
pub live current: Inputs = @shared.value

pub live reading = Reading(@current)
pub live is_unsaved = @current != @saved.value
pub live is_sample = @current.orders == @sample_store.orders

pub fn set_text(source: Source, text: Str) { @shared.set(with_text(source, text)) }

fn with_text(source: Source, text: Str) -> Inputs {
  var inputs = @current
  inputs.text_of(source) = text
  inputs
}

pub fn set_settings(settings: Settings) { @shared.set(Inputs { ..@current, settings }) }

pub fn set_limit(limit: BoxLimit?) {
  longest_box = limit?.in_units(@current.settings.units)
  if longest_box != @current.settings.longest_box {
    set_settings(Settings { ..@current.settings, longest_box })
  }
}

pub fn clear() {
  replace_all(Inputs { settings: @current.settings }, "The tables are cleared.")
}

pub fn load_sample() { replace_all(@sample_store, "The sample store is loaded.") }

pub fn set_units(units: Units) {
  replace_all(
    Inputs { ..@current, settings: @current.settings.in_units(units) },
    "The padding, filler, divisor, cardboard and longest box are reset for these units.",
  )
}

// An Undo can overwrite what was entered since, so it can be taken back too.
action replace_all(inputs: Inputs, news: Text, is_undoing: Bool = false) {
  overlap if running

  if inputs == @current { return }
  before = copy @current
  @shared.set(inputs)
  if await toasts.show_with_button(news, if is_undoing { "Redo" } else { "Undo" }) {
    replace_all(
      @current.with_change(inputs, before),
      if is_undoing { "That's redone." } else { "That's undone." },
      is_undoing: not is_undoing,
    )
  }
}

pub fn open_files(source: Source, files: [File]) {
  match files {
    [] => {}
    [file] => open_file(source, file)
    else => toasts.show("A table takes one file, so nothing has changed.", kind: :error)
  }
}

action open_file(source: Source, file: File) {
  queue if running

  if await Files.read_text(file) is some(text) {
    replace_all(with_text(source, text), "The file has replaced that table.")
  } else {
    toasts.show(
      "That file isn't plain text. Save it as CSV UTF-8, or paste its cells.",
      kind: :error,
    )
  }
}
