// The dialog that lists the whole collection, to open or remove a tune or to file the draft as a
// variant of one.
import extra/term_ui as ui
import ./app { App, Purpose }
import ./library { Library, Listed }
import ./notation
import ./notebook { Entry }
import ./styles

table wording(purpose: Purpose) -> (Str, Str) {
  :open         => ("Collection", "Enter opens it, Ctrl-D removes it, and Esc goes back.")
  :file_variant => ("Which tune is it a variant of?", "Enter files it, and Esc goes back.")
}

pub fn show(edit app: App, purpose: Purpose) {
  (title, help) = wording(purpose)
  ui.dialog("collection", title, width: :percent(90), height: :percent(90), () => {
    is_entered =
      ui.text_input("query", edit app.browsing.query, placeholder: "Type part of a title")
    if ui.has_changed("new query", app.browsing.query) { app.browsing.row = 0 }
    ui.separator()

    listing = app.library.titled(app.browsing.query)
    app.browsing.row = ui.list("tunes", listing.size, app.browsing.row, takes_focus: false, row => {
      listed_row(app.library, listing[row])
    })

    selected = listing.get(app.browsing.row).map(listed => app.library.entry(listed.index))
    ui.separator()
    notes = selected?.tune.notes else "No tunes."
    ui.column(height: :fixed(3), () => ui.text(notation.after_opening_information(notes)))
    ui.label(help, style: styles.muted)

    if selected is some(entry) { handle_keys(edit app, purpose, entry, is_entered) }
    if ui.is_pressed(:escape) { app.dialog = none }
  })
}

fn listed_row(library: Library, listed: Listed) {
  saved = library.entry(listed.index).tune
  ui.row(gap: 1, () => {
    ui.label(saved_title(library, listed), width: :fill)
    if library.obstacle(listed.index) is some(obstacle) {
      ui.label(obstacle.mark, style: styles.warning)
    }

    ui.label(saved.key, width: :fixed(7))
    ui.label(saved.meter, width: :fixed(5))
  })
}

fn saved_title(library: Library, listed: Listed) -> Text {
  title = library.entry(listed.index).tune.title
  head = listed.head else return title
  "  {title}, a variant of {library.entry(head).tune.title}"
}

fn handle_keys(edit app: App, purpose: Purpose, entry: Entry, is_entered: Bool) {
  match purpose {
    :file_variant => if is_entered { app.file(:add_variant(app.draft.tune, entry)) }
    :open => {
      if is_entered { app.ask_to_leave(:open(entry)) }
      if ui.is_pressed(:char('d'), mods: :ctrl) { app.dialog = :removing(entry) }
    }
  }
}
