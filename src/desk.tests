// A window for the screen's tests, which runs the view with no terminal. Each file that uses it
// provides a fake disk.
import extra/term_ui as ui
import extra/tui
import ./app { App }
import ./book_reader
import ./draft { Draft }
import ./library { Library }
import ./notebook { Notebook }
import ./samples { book_of }
import ./storage
import ./tune { Tune }
import ./view

pub const left = "\x1b[D"
pub const up = "\x1b[A"
pub const down = "\x1b[B"
pub const back_tab = "\x1b[Z"
pub const escape = "\x1b"
pub const file = "\x13"
pub const new_tune = "\x0e"
pub const quit = "\x11"
pub const open = "\x0f"
pub const remove = "\x04"
pub const transpose = "\x14"
pub const clear_field = "\x15"
pub const rub_out = "\x7f"

pub fn pasted(text: Str) -> Text { "\x1b[200~{text}\x1b[201~" }

pub data Desk { app: App, session: ui.Session }

// Files these as new tunes, and then opens a window. All of a test's windows share tunes.json.
pub fn Desk.new(tunes: [Tune] = []) -> Desk {
  for saved in tunes { _ = storage.save("tunes.json", :add(saved), Notebook {}) }
  Desk { app: App.new("tunes.json", storage.open("tunes.json")), session: ui.Session.new((80, 24)) }
}

// Returns the text on the screen after these keys are typed.
pub fn Desk.press(edit self, keys: Str) -> Text { @frame_after(keys).text() }

pub fn Desk.frame_after(edit self, keys: Str) -> tui.Frame {
  @session.send_keys(keys)
  @session.render((edit provider) => with ui.View = edit provider { view.show(edit @app) })
}

// Fills in the heading, from the notes backward, and returns to the notes.
pub fn Desk.type_heading(edit self, tune: Tune) {
  for value in [tune.unit, tune.meter, tune.key, tune.title] {
    _ = @press("{back_tab}{clear_field}{value}")
  }

  _ = @press("\r")
}

pub fn Desk.type_tune(edit self, tune: Tune) -> Text {
  @type_heading(tune)
  @press(tune.notes.replace("\n", "\r"))
}

// The titles of the tunes in 4/4 that Ctrl-O lists, as it words them.
pub fn Desk.catalog(edit self, query: Str = "") -> List<Text> {
  screen = @press("{open}{query}")
  _ = @press(escape)
  screen.lines().filter_map(line => {
    (title_and_key, rest) = line.cut_text(" 4/4")
    row = title_and_key.split_text("│").last() else ""
    if rest is none or row.contains("Meter:") { return none }
    Text(row.trim_end().cut_last(' ').0.trim())
  })
}

// The relatives that are listed, the closest first.
pub fn Desk.listed(self) -> List<Tune> {
  @app.relatives.map(relative => @app.library.entry(relative.index).tune)
}

// The family and title of each tune in the file.
pub fn filed() -> List<Text> {
  storage.load("tunes.json").entries.map(entry => "{entry.family} {entry.tune.title}")
}

// Imports a book of these tunes, as the command would beside an open window.
pub fn import_elsewhere(tunes: [Text]) {
  _ = storage.save_all("tunes.json", book_reader.read(book_of(tunes)))
}

// The listed relatives are those that a new search of `saved` finds.
pub fn expect_fresh_relatives(app: App, saved: Notebook) {
  itself = if app.opened is some(entry) { saved.entries.find(entry) } else { none }
  fresh = Library.new(saved).relatives(Draft.new(app.draft.tune).intervals())
  expect app.relatives[..] == fresh.filter(relative => itself != relative.index)
}
