// The help, and the screen as a whole. Each other subject has a file of its own, such as
// view_filing.tests.
import system { FakeDisk }
import ./desk { Desk, escape, expect_fresh_relatives }
import ./draft { Draft }
import ./session_tunes { kesh, kesh_in_a }
import ./storage
import ./tune { Tune }

with Fs, Disk, FileInfo, FileControl = FakeDisk.new()

test "F1 explains the notation" {
  var desk = Desk()
  expect desk.press("\x1bOP").contains("A triplet.")
  expect not desk.press(escape).contains("A triplet.")
}

test "all of the help fits on a small screen" {
  var desk = Desk()
  screen = desk.press("\x1bOP")
  expect ["Two octaves", "!trill!", "Chord names", "R:reel", "are mistakes.", "Esc goes back."].all(
    words => screen.contains(words)
  )
}

table Action | keys: Str {
  phrase     | "G3 GAB|A3 ABd|edd gdd|edB dBA|"
  note       | "d"
  bar_line   | "|"
  new_line   | "\r"
  rub_out    | "\x7f"
  clear      | "\x15"
  go_left    | "\x1b[D"
  go_down    | "\x1b[B"
  next       | "\t"
  previous   | "\x1b[Z"
  back       | "\x1b"
  file_new   | "\x13n"
  file_same  | "\x13s"
  file_like  | "\x13v"
  file_other | "\x13o"
  start_new  | "\x0ey\x7f"
  browse     | "\x0f"
  open_first | "\x0f\r"
  remove_one | "\x0f\x04y"
  move_to_a  | "\x14A\r"
}

test "whatever she does, what's shown is up to date" (actions: List<Action>, size: (u8, u8)) {
  var desk = Desk([kesh, kesh_in_a])
  desk.type_heading(kesh)
  desk.session.resize((size.0 / 2, size.1 / 4))
  for action in actions.first_items(30) {
    _ = desk.press(action.keys)
    saved = storage.load("tunes.json")
    expect desk.app.library.notebook.entries == saved.entries

    draft = desk.app.draft
    expect draft.tune == Tune {
      title: draft.title,
      key: draft.key,
      meter: draft.meter,
      unit: draft.unit,
      notes: draft.editor.text(),
    }

    expect draft.read_result == Draft.new(draft.tune).read_result
    expect_fresh_relatives(desk.app, saved)
  }
}
