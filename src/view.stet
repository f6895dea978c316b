// What the screen shows, and what each key does.
import extra/term_ui as ui
import ./app { App }

// This runs again after every key, so it changes the state only inside a handler.
pub fn show(edit app: App) {
  ui.panel("Notes", height: :fill, () => {
    _ = ui.command_input("notes", edit app.editor, validate: start_new_line)
  })

  if ui.is_pressed(:char('q'), mods: :ctrl, help: "quit") { ui.quit() }
  ui.key_help()
}

// A tune is never "submitted", so Enter only ever starts a line.
fn start_new_line(_before: Str, _after: Str) -> ui.Validation { :incomplete("") }
