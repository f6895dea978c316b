// These tests run the real main on a fake terminal. Time is simulated, so waiting takes no time.
import sockets { FakeSignals }
import system { FakeDisk, FakeEnv, FakeLog, FakeStdin, FakeStdout }
import unix { FakeTerminal }
import ./notebook { Notebook }
import ./samples { heads }
import ./session_tunes { joy_in_d }

with Env = FakeEnv { vars: Map(), arguments: ["tunes.json"] },
  Fs, Disk, FileInfo, FileControl = FakeDisk.new(),
  Log = FakeLog.new(),
  Signals = FakeSignals.new(),
  Stdin = FakeStdin { input: [], stays_open: true },
  Stdout, Console = FakeStdout.new(),
  Terminal = FakeTerminal.new()

test "Ctrl-Q quits, and the terminal is put back" {
  // If the key were lost, the program would rightly keep running.
  run_as_written()
  Stdin.after(1s, "GABc")
  Stdin.after(2s, "\x11y")
  expect main() == 0 and Terminal.mode is :normal
  expect Stdout.out.contains("Notes") and storage.load("tunes.json").entries.is_empty()
}

test "Ctrl-C isn't a success" {
  run_as_written()
  Stdin.after(1s, "\x03")
  expect main() == 130
}

test "the terminal is put back after SIGTERM" {
  run_as_written()  // If the signal were lost, the program would rightly keep running.
  Signals.after(1s, :term)
  _ = main()
  expect Terminal.mode is :normal and Signals.exit_signal == :term
}

test "it says so if there's no terminal" {
  Terminal.attached = false
  expect main() == 1 and Log.lines.any(line => line.contains("can't use the terminal"))
}

test "a file that isn't a notebook is left alone" {
  run_as_written()
  Fs.files["tunes.json"] = copy "shopping list".bytes
  expect main() == 1 and Fs.files["tunes.json"] == "shopping list"
  expect Log.lines.any(line => line.contains("isn't a tune notebook"))
}

test "a tune that isn't filed is saved after Ctrl-C or a signal" {
  run_as_written()
  Stdin.after(1s, "GABc")
  match each("Ctrl-C", "SIGTERM", "SIGHUP") {
    "Ctrl-C" => Stdin.after(2s, "\x03")
    "SIGTERM" => Signals.after(2s, :term)
    else => Signals.after(2s, :hup)
  }

  _ = main()
  expect storage.load("tunes.json").entries.map(entry => entry.tune)
    == [Tune { title: "(recovered)", notes: "GABc" }]
}

test "after Ctrl-C, a correction is saved in a family of its own, and the tune stays as it was" {
  run_as_written()
  _ = storage.save("tunes.json", :add(joy_in_d), Notebook {})
  Stdin.after(1s, "\x0f\r")
  Stdin.after(2s, "A8|\x03")
  expect main() == 130

  entries = storage.load("tunes.json").entries
  expect entries.map(entry => entry.tune)
    == [joy_in_d, Tune { title: "Joy (recovered)", notes: "{joy_in_d.notes}A8|" }]
  expect heads(entries) == [0, 1]
}

test "it's printed if it can't be saved" {
  run_as_written()
  _ = storage.save("tunes.json", :add(Tune {}), Notebook {})
  Fs.free_bytes = 0
  Stdin.after(1s, "GABc\x03")
  expect main() == 130 and Stderr.write.calls.any(call => call.args.bytes.contains("K:D\nGABc"))
}

test "a notebook that can't be made is reported at the start" {
  run_as_written()
  Fs.free_bytes = 0
  expect main() == 1 and Log.lines.any(line => line.contains("can't open the notebook"))
}
