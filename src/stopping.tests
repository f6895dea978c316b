// These tests run the real main on a simulated machine, where a signal can really end it.
import unix { SignalKind }
import server/scenarios { HostProcess, becomes_true, read_file, set_disk_fault, start_command }
import ./main

fn start_with_a_draft() -> HostProcess {
  editor = start_command("tunes.json", has_terminal: true)
  expect becomes_true(1s, () => editor.terminal_output().contains("Notes"))
  editor.type_text("GABc")
  expect becomes_true(1s, () => editor.terminal_output().contains("4…"))
  editor
}

fn is_filed() -> Bool { (read_file("tunes.json") else "").contains("GABc") }

test "a second Ctrl-C doesn't stop the draft from being saved" with scenarios {
  scenarios.run(main.main, autostart: false, () => {
    editor = start_with_a_draft()
    set_disk_fault(:stalled("tunes.json"))
    editor.type_text("\x03")
    scenarios.wait(300ms)
    editor.signal(:int)  // The terminal has been put back, so it sends Ctrl-C as a signal.
    scenarios.wait(300ms)
    set_disk_fault(:ok)
    expect editor.wait_for_exit(1m) == 130 and is_filed()
  })
}

test "the draft is saved however it's stopped, however often, and however slow the disk"
    with scenarios {
  // None is the Ctrl-C key as the first request, and nothing as the second.
  requests: List<SignalKind?> = [none, some(:int), some(:term), some(:hup), some(:quit)]
  (first, second, delay) = (each(requests), each(requests), each(300ms, 20s))
  scenarios.run(main.main, autostart: false, () => {
    editor = start_with_a_draft()
    set_disk_fault(:stalled("tunes.json"))
    if first is some(signal) { editor.signal(signal) } else { editor.type_text("\x03") }
    scenarios.wait(delay)
    if second is some(signal) { editor.signal(signal) }
    scenarios.wait(delay)
    set_disk_fault(:ok)

    // It ends as the first request asked.
    expect editor.wait_for_exit(1m) == Int((first else :int).exit_code()) and is_filed()
  })
}

test "the collection is saved with the draft if its file has gone" with scenarios {
  notebook = `{"entries":[{"family":1,"tune":{"title":"The Kesh"}}]}`
  scenarios.run(main.main, autostart: false, files: [("tunes.json", notebook.bytes)], () => {
    editor = start_with_a_draft()
    scenarios.remove_file("tunes.json")
    editor.type_text("\x03")
    expect editor.wait_for_exit(1m) == 130 and is_filed()
    expect scenarios.holds(read_file("tunes.json"), "The Kesh")
  })
}
