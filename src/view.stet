// What the screen shows, and what each key does.
import extra/term_ui as ui
import ./app { App }
import ./draft_view
import ./relatives_view

// This runs again after every key, so it changes the state only inside a handler.
pub fn show(edit app: App) {
  ui.autofocus("notes")
  draft_view.heading(edit app.draft)
  draft_view.notes(edit app.draft)
  app.refresh()
  draft_view.bar_counts(app.draft)
  relatives_view.show(edit app)
  if ui.is_pressed(:char('q'), mods: :ctrl, help: "quit") { ui.quit() }
  ui.key_help()
}
