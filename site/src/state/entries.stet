// What staff have pasted and set. It's saved as they type, and follows changes in other tabs.
import storage
import widgets/toasts
import ../reading/inputs { Inputs, Reading, Source }
import ../reading/settings { Settings }
import ../sample/sample

live sample_store = sample.store()

live saved =
  storage.slot("inputs", @sample_store, shows_notice: false, on.outside_change: follow_other_tab())

// The page works from its own copy, so that a paste that's too large to save can still be searched.
pub var current: Inputs = @saved.value

pub live reading = Reading(@current)
pub live is_unsaved = @saved.has_failed
pub live is_sample = @current.orders == @sample_store.orders

fn follow_other_tab() { @current = @saved.value }

pub fn set_text(source: Source, text: Str) {
  @current.text_of(source) = text
  @saved.set(@current)
}

pub fn set_settings(settings: Settings) {
  @current.settings = settings
  @saved.set(@current)
}

pub fn clear() {
  replace_all(Inputs { settings: @current.settings }, "The tables are cleared.")
}

pub fn load_sample() { replace_all(@sample_store, "The sample store is loaded.") }

action replace_all(inputs: Inputs, news: Text) {
  overlap if running

  if inputs == @current { return }
  before = replace(edit @current, inputs)
  @saved.set(@current)
  if await toasts.show_with_button(news, "Undo") {
    @current = before
    @saved.set(@current)
  }
}

pub action open_file(source: Source, file: File) {
  queue if running

  if await Files.read_text(file) is some(text) {
    set_text(source, text)
  } else {
    toasts.show(
      "That file isn't plain text. Save it as CSV UTF-8, or paste its cells.",
      kind: :error,
    )
  }
}
