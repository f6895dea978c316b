// The questions that appear in front of the editor.
import extra/term_ui as ui
import ./app { App, Departure }
import ./notebook { Entry }
import ./pitch { Key }
import ./styles
import ./transposing
import ./tune { Reading }

const width = ui.Length.fixed(64)

// Shows one answer, and returns true when its key is pressed. She may still be typing notes, so an
// answer that loses anything needs a key that isn't in the notation.
fn answer(key: Char, meaning: Str) -> Bool {
  ui.row(gap: 2, () => {
    ui.label("{key}", style: styles.strong)
    ui.text(meaning, width: :fill)
  })

  ui.is_pressed(:char(key))
}

fn close_on_escape(edit app: App) {
  ui.label("Esc goes back.", style: styles.muted)
  if ui.is_pressed(:escape) { app.dialog = none }
}

pub fn filing(edit app: App) {
  typed = copy app.draft.tune
  ui.dialog("filing", "File {typed.title}", width: width, () => {
    if app.draft.read_result is :readable(reading) { filing_warnings(reading) }

    if copy app.opened is some(entry) {
      if answer('s', "Save it in place of {entry.tune.title}") { app.file(:revise(entry, typed)) }
      if answer('k', "Keep both, with this as a variant of {entry.tune.title}") {
        app.file(:add_variant(typed, entry))
      }
    }

    if answer('n', "File it as a new tune") { app.file(:add(typed)) }
    if app.shown is some(shown)
        and answer('v', "File it as a variant of {shown.entry.tune.title}") {
      app.file(:add_variant(typed, shown.entry))
    }

    if not app.library.notebook.entries.is_empty()
        and answer('o', "File it as a variant of another tune…") {
      app.browse(:file_variant)
    }

    close_on_escape(edit app)
  })
}

fn filing_warnings(reading: Reading) {
  mistakes = reading.mistake_count()
  if mistakes > 0 {
    ui.label("It still has {mistakes.with_noun("mistake", "mistakes")}.", style: styles.warning)
  }

  if reading.bars.last()?.verdict == :unfinished {
    ui.label("Its last bar is short, and has no bar line yet.", style: styles.warning)
  }
}

pub fn confirming(edit app: App, departure: Departure) {
  ui.dialog("confirming", "This tune isn't filed as it stands", width: width, () => {
    if answer('y', "Discard what isn't filed") { app.leave(departure) }
    close_on_escape(edit app)
  })
}

pub fn removing(edit app: App, entry: Entry) {
  ui.dialog("removing", "Remove {entry.tune.title}?", width: width, () => {
    if answer('y', "Remove it for good. Its variants stay.") { app.remove(entry) }
    ui.label("Esc keeps it.", style: styles.muted)
    if ui.is_pressed(:escape) { app.dialog = :collection(:open) }
  })
}

pub fn moving(edit app: App) {
  ui.dialog("moving", "Move to another key", width: width, () => {
    is_entered =
      ui.text_input("target", edit app.target_key, placeholder: "The new keynote, such as A or Bb")
    if Key.read(app.target_key) is some(target) and app.draft.read_result is :readable(reading) {
      name = transposing.destination(reading.key, target).name()
      ui.text("Enter moves it to the nearest {name}. ↑ goes up, and ↓ down.")
      if is_entered { app.move_to(target, :nearest) }
      if ui.is_pressed(:up) { app.move_to(target, :up) }
      if ui.is_pressed(:down) { app.move_to(target, :down) }
    } else {
      ui.text("Every note will be rewritten for the new key.")
    }

    close_on_escape(edit app)
  })
}
