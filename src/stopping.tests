// These tests run the real main on a simulated machine, where a signal can really end it.
import server/scenarios { HostProcess, becomes_true, read_file, set_disk_fault, start_command }
import ./main

fn start_with_a_draft() -> HostProcess {
  editor = start_command("tunes.json", has_terminal: true)
  expect becomes_true(1s, () => editor.terminal_output().contains("Notes"))
  editor.type_text("GABc")
  expect becomes_true(1s, () => editor.terminal_output().contains("4…"))
  editor
}

fn is_filed() -> Bool { (read_file("tunes.json") else "").contains("GABc") }

test "a second Ctrl-C doesn't stop the draft from being saved" with scenarios {
  scenarios.run(main.main, autostart: false, () => {
    editor = start_with_a_draft()
    set_disk_fault(:stalled("tunes.json"))
    editor.type_text("\x03")
    scenarios.wait(300ms)
    editor.signal(:int)  // The terminal has been put back, so it sends Ctrl-C as a signal.
    scenarios.wait(300ms)
    set_disk_fault(:ok)
    expect editor.wait_for_exit(1m) == 130 and is_filed()
  })
}
