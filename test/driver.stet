// Runs the built program, PROGRAM, on a terminal of its own.
import exec
import settings
import tasks
import extra/tui

// `screen` is a terminal emulator, which plays the program's output.
pub type Driver { child: exec.Child, screen: tui.Pane }

// Opens tunes.json in the working folder.
pub fn start() -> Driver {
  program = settings.program("PROGRAM") else panic("PROGRAM isn't set")
  options = exec.Start {
    input: :terminal,
    output: :terminal,
    rows: 24,
    columns: 80,
    input_permit: exec.any_input(),
  }

  :started(child) = exec.start("{program} tunes.json", options) else panic("it didn't start")
  var driver = Driver { child, screen: tui.Pane.new(80, 24, 0) }
  driver.press("", until: "Notes")
  driver
}

// Types the keys, and waits for the screen to show the text.
pub fn Driver.press(edit self, keys: Str, until: Str) {
  terminal = Exec.stream(@child, :input) else panic("it has no terminal")
  terminal.add(keys.bytes)
  while not @screen.frame(0).text().contains(until) {
    output = tasks.limit_waits(60s, () => terminal.next()) catch _ { none }
    _ = @screen.push(output else panic("it didn't show {until}, but {@screen.frame(0).text()}"))
  }
}

pub fn Driver.quit(edit self) {
  terminal = Exec.stream(@child, :input) else panic("it has no terminal")
  terminal.add("\x11".bytes)

  // Read to the end, since it can't end while the terminal's buffer is full.
  while tasks.limit_waits(60s, () => terminal.next()) is not none {}
  if not exec.wait_for_end(@child) is :exited(0) { panic("it didn't end cleanly") }
}
