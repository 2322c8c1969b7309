// What staff have pasted and set. It's saved as they type, and follows changes in other tabs.
import storage
import widgets/toasts
import ../reading/inputs { Inputs, Reading, Source }
import ../reading/settings { Settings }
import ../reading/units { Units }
import ../sample/sample

live sample_store = sample.store()

live saved =
  storage.slot("inputs", @sample_store, shows_notice: false, on.outside_change: follow_other_tab())

// The page works from its own copy, so that a paste that's too large to save can still be searched.
pub var current: Inputs = @saved.value

pub live reading = Reading(@current)
pub live is_unsaved = @saved.has_failed
pub live is_sample = @current.orders == @sample_store.orders

fn follow_other_tab() { @current = @saved.value }

pub fn set_text(source: Source, text: Str) {
  @current.text_of(source) = text
  @saved.set(@current)
}

pub fn set_settings(settings: Settings) {
  @current.settings = settings
  @saved.set(@current)
}

pub fn clear() {
  replace_all(Inputs { settings: @current.settings }, "The tables are cleared.")
}

pub fn load_sample() { replace_all(@sample_store, "The sample store is loaded.") }

pub fn set_units(units: Units) {
  replace_all(
    Inputs { ..@current, settings: @current.settings.in_units(units) },
    "The padding, filler, divisor and cardboard are reset for these units.",
  )
}

// An Undo can overwrite what was entered since, so it can be taken back too.
action replace_all(inputs: Inputs, news: Text, is_undoing: Bool = false) {
  overlap if running

  if inputs == @current { return }
  before = replace(edit @current, inputs)
  @saved.set(@current)
  if await toasts.show_with_button(news, if is_undoing { "Redo" } else { "Undo" }) {
    replace_all(
      @current.without_change(before, inputs),
      if is_undoing { "That's redone." } else { "That's undone." },
      is_undoing: not is_undoing,
    )
  }
}

pub action open_file(source: Source, file: File) {
  queue if running

  if await Files.read_text(file) is some(text) {
    var opened = copy @current
    opened.text_of(source) = text
    replace_all(opened, "The file has replaced that table.")
  } else {
    toasts.show(
      "That file isn't plain text. Save it as CSV UTF-8, or paste its cells.",
      kind: :error,
    )
  }
}
