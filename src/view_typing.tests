// Typing the notes, and seeing each bar counted.
import system { FakeDisk }
import extra/tui
import ./desk { Desk, back_tab, clear_field, left }
import ./styles

with Fs, Disk, FileInfo, FileControl = FakeDisk.new()

test "notes appear as they're typed, and Enter starts a line" {
  var desk = Desk()
  lines = desk.press("GABc|\rdedB|").lines().map(line => Text(line))
  expect lines[2].contains("GABc|") and lines[3].contains("dedB|")
}

test "Ctrl-R, which is beside Ctrl-T, doesn't hide the notes or swallow the next ones" {
  var desk = Desk()
  expect desk.press("GABc\x12dedB|").contains("GABcdedB|")
}

test "after any Ctrl or Alt key that leaves her in the notes, the next ones go into the tune" {
  var desk = Desk()
  _ = desk.press("GABc")
  letter = each("abcdefghijklmnopqrstuvwxyz".char_list())
  mods = each(tui.Mods.ctrl, :alt, :ctrl_alt, :ctrl_shift)
  if letter == 'z' and mods is :ctrl { return }  // That suspends it, and leaves her in the shell.

  desk.session.send_event(:key(:char(letter), mods))
  _ = desk.press("")
  if desk.app.dialog is not none
      or desk.session.has_quit()
      or desk.session.focused_name() != "notes" {
    return
  }

  expect desk.press("dedB").contains("dedB") and desk.app.draft.tune.notes.contains("dedB")
}

test "a bar is counted as it's typed" {
  var desk = Desk()
  expect desk.press("A|d2(3AB").contains("Bar 1 has 3 1/3 of 8 eighths so far.")
  screen = desk.press("c d4|d7:|")
  expect screen.contains("Counts: 1+│8│7+│") and screen.contains("No mistakes.")
  expect screen.contains("Bar 2 has 7 of 8 eighths, and completes a lead-in.")
}

test "the remark that's shown follows the cursor" {
  var desk = Desk()
  expect desk.press("d8|d7|d9|").contains("Bar 3 is too long: it has 9 of 8 eighths. (2 of 2)")
  expect desk.press(left.repeat(4)).contains("Bar 2 is too short: it has 7 of 8 eighths. (1 of 2)")
}

test "the wrong bars are marked among the notes and the counts, and no others are" {
  var desk = Desk()
  frame = desk.frame_after("A5|G8|B7|c9|G6|ef||g8|g6|]")
  notes = frame.runs()[2]
  expect notes.filter(run => run.style == styles.mistake).map(run => run.text) == ["B7", "c9"]
  expect notes.filter(run => run.style == styles.question).map(run => run.text) == ["A5"]
  expect frame.text().contains("Counts: 5+│8│7!│9!│6+│2+│8│6+│")
}

test "the counts scroll with a long tune" {
  var desk = Desk()
  expect desk.press("d8|".repeat(100) + "d3").contains("8│3…│")
}

test "changing the meter counts the bars again" {
  var desk = Desk()
  expect desk.press("d6|d6|d6|").contains("too short")
  expect desk.press("{back_tab}{back_tab}{clear_field}6/").contains("The meter should be")
  expect desk.press("8\r").contains("No mistakes.") and desk.session.focused_name() == "notes"
}
