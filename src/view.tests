// A Session runs the view with no terminal.

const left = "\x1b[D"
const back_tab = "\x1b[Z"
const clear_field = "\x15"

type Desk { app: App, session: ui.Session }

fn Desk.new() -> Desk { Desk { app: App.new(), session: ui.Session.new((80, 24)) } }

// Returns the text on the screen after these keys are typed.
fn Desk.press(edit self, keys: Str) -> Text {
  @session.send_keys(keys)
  @session.render((edit provider) => with ui.View = edit provider { show(edit @app) }).text()
}

test "notes appear as they're typed, and Enter starts a line" {
  var desk = Desk()
  lines = desk.press("GABc|\rdedB|").lines().map(line => Text(line))
  expect lines[2].contains("GABc|") and lines[3].contains("dedB|")
}

test "a bar is counted as it's typed" {
  var desk = Desk()
  expect desk.press("A|d2(3AB").contains("Bar 1 has 3 1/3 of 8 eighths so far.")
  screen = desk.press("c d4|d7:|")
  expect screen.contains("Counts: 1+│8│7+│") and screen.contains("No mistakes.")
  expect screen.contains("Bar 2 has 7 of 8 eighths, and completes a lead-in.")
}

test "the remark that's shown follows the cursor" {
  var desk = Desk()
  expect desk.press("d8|d7|d9|").contains("Bar 3 is too long: it has 9 of 8 eighths. (2 of 2)")
  expect desk.press(left.repeat(4)).contains("Bar 2 is too short: it has 7 of 8 eighths. (1 of 2)")
}

test "the counts scroll with a long tune" {
  var desk = Desk()
  expect desk.press("d8|".repeat(100) + "d3").contains("8│3…│")
}

test "changing the meter counts the bars again" {
  var desk = Desk()
  expect desk.press("d6|d6|d6|").contains("too short")
  expect desk.press("{back_tab}{back_tab}{clear_field}6/").contains("The meter should be")
  expect desk.press("8\r").contains("No mistakes.") and desk.session.focused_name() == "notes"
}
