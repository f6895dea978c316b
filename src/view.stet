// What the screen shows, and what each key does.
import extra/term_ui as ui
import extra/tui { Run }
import ./app { App }
import ./collection_view
import ./dialogs
import ./draft_view
import ./help_view
import ./relatives_view
import ./styles

// Each is Ctrl with its letter. One that catches up looks at the file before it does anything else.
table Command | letter: Char | label: Str  | catches_up: Bool {
  file        | 's'          | "file"      | true
  new         | 'n'          | "new"       | true
  open        | 'o'          | "open"      | true
  move        | 't'          | "transpose" | false
  quit        | 'q'          | "quit"      | false
}

// This runs again after every key, so it changes the state only inside a handler.
pub fn show(edit app: App) {
  // The inputs have their own uses for some of these keys, so we have to see them first.
  ui.intercept_keys(event => handle_key(edit app, event))

  ui.autofocus("notes")
  draft_view.heading(edit app.draft)
  draft_view.notes(edit app.draft)
  app.refresh()
  draft_view.bar_counts(app.draft)
  relatives_view.show(edit app)
  status_line(app)

  match copy app.dialog {
    none => {}
    some(:filing) => dialogs.filing(edit app)
    some(:confirming(departure)) => dialogs.confirming(edit app, departure)
    some(:collection(purpose)) => collection_view.show(edit app, purpose)
    some(:removing(entry)) => dialogs.removing(edit app, entry)
    some(:help) => help_view.show(edit app)
    some(:moving) => dialogs.moving(edit app)
  }

  if app.has_quit { ui.quit() }
}

fn handle_key(edit app: App, event: tui.Event) -> Bool {
  app.notice = none
  if app.dialog is not none { return false }
  if event is :key(:function(1), _) {
    app.dialog = :help
    return true
  }

  :key(:char(letter), :ctrl) = event else return false
  if letter == 'r' { return true }  // The notes' input would search a history that it doesn't have.

  command = Command.all.first_where(each => each.letter == letter) else return false
  if command.catches_up { app.catch_up() }
  match command {
    :file => {
      app.start_filing()
      if app.draft.tune.title.is_blank() and not app.draft.tune.notes.is_blank() {
        ui.focus("Title")
      }
    }
    :new => {
      app.ask_to_leave(:new_tune)
      ui.focus("notes")
    }
    :open => {
      ui.focus("notes")
      app.browse(:open)
    }
    :move => app.start_moving()
    :quit => app.ask_to_leave(:quit)
  }

  true
}

fn status_line(app: App) {
  if app.notice is some(notice) {
    return ui.text(notice.text, style: if notice.is_warning { styles.warning } else { styles.good })
  }

  var runs = key_hint("F1", "help") + key_hint("Tab", "next field")
  for command in Command.all {
    runs += key_hint("^{"{command.letter}".upper_ascii()}", command.label)
  }

  ui.styled_text(runs, wraps: false)
}

fn key_hint(key: Str, label: Str) -> List<Run> {
  [Run { text: " {key} ", style: styles.strong }, Run { text: "{label} ", style: styles.muted }]
}
