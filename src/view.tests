// A Session runs the view with no terminal.
import ./notebook { Notebook }
import ./session_tunes { kesh, kesh_in_a }
import ./tune { Tune }

const left = "\x1b[D"
const down = "\x1b[B"
const back_tab = "\x1b[Z"
const clear_field = "\x15"

type Desk { app: App, session: ui.Session }

fn Desk.new(tunes: [Tune] = []) -> Desk {
  var notebook = Notebook {}
  for saved in tunes { _ = notebook.apply(:add(saved)) }
  Desk { app: App.new(notebook), session: ui.Session.new((80, 24)) }
}

// Returns the text on the screen after these keys are typed.
fn Desk.press(edit self, keys: Str) -> Text {
  @session.send_keys(keys)
  @session.render((edit provider) => with ui.View = edit provider { show(edit @app) }).text()
}

// Fills in the heading, from the notes backward, and returns to the notes.
fn Desk.type_heading(edit self, tune: Tune) {
  for value in [tune.unit, tune.meter, tune.key, tune.title] {
    _ = @press("{back_tab}{clear_field}{value}")
  }

  _ = @press("\r")
}

fn Desk.type_tune(edit self, tune: Tune) -> Text {
  @type_heading(tune)
  @press(tune.notes.replace("\n", "\r"))
}

test "notes appear as they're typed, and Enter starts a line" {
  var desk = Desk()
  lines = desk.press("GABc|\rdedB|").lines().map(line => Text(line))
  expect lines[2].contains("GABc|") and lines[3].contains("dedB|")
}

test "a bar is counted as it's typed" {
  var desk = Desk()
  expect desk.press("A|d2(3AB").contains("Bar 1 has 3 1/3 of 8 eighths so far.")
  screen = desk.press("c d4|d7:|")
  expect screen.contains("Counts: 1+│8│7+│") and screen.contains("No mistakes.")
  expect screen.contains("Bar 2 has 7 of 8 eighths, and completes a lead-in.")
}

test "the remark that's shown follows the cursor" {
  var desk = Desk()
  expect desk.press("d8|d7|d9|").contains("Bar 3 is too long: it has 9 of 8 eighths. (2 of 2)")
  expect desk.press(left.repeat(4)).contains("Bar 2 is too short: it has 7 of 8 eighths. (1 of 2)")
}

test "the counts scroll with a long tune" {
  var desk = Desk()
  expect desk.press("d8|".repeat(100) + "d3").contains("8│3…│")
}

test "changing the meter counts the bars again" {
  var desk = Desk()
  expect desk.press("d6|d6|d6|").contains("too short")
  expect desk.press("{back_tab}{back_tab}{clear_field}6/").contains("The meter should be")
  expect desk.press("8\r").contains("No mistakes.") and desk.session.focused_name() == "notes"
}

test "a tune in another key is recognized while it's typed" {
  var desk = Desk(session_tunes.all())
  desk.type_heading(kesh_in_a)
  expect desk.press("E|:A3 ABc|B3 Bce|").contains("Relatives appear")
  screen = desk.press("fee aee|fec BcB|A3 ABc|BcB Bce|")
  expect screen.contains("The Kesh, in G") and screen.contains("a tone higher")
  expect screen.contains(" 9/11") and screen.contains(" 4 fec BcB              =x  4 edB dBA")
}

test "a tune that's new has no relatives" {
  var desk = Desk([kesh])
  expect desk.type_tune(session_tunes.soldiers_joy).contains("None among 1 tune.")
}

test "the comparison follows the cursor" {
  var desk = Desk([kesh])
  expect desk.type_tune(kesh_in_a).contains("16 bgf g3")
  expect desk.press(left.repeat(kesh_in_a.notes.size)).contains(" 1 G3 GAB")
}

test "a relative that she has chosen stays selected as she types" {
  var desk = Desk([kesh, kesh_in_a])
  expect desk.type_tune(kesh).contains("The Kesh, in G")
  expect desk.press("\t{down}").contains("Mary's Jig, in A")
  expect desk.press("{back_tab}G3 GAB|").contains("Mary's Jig, in A")
}
