// These tests run the real main on a simulated machine.
import server/scenarios {
  CommandResult, check_all_or_nothing, check_concurrent, read_file, run_command, write_file,
}
import ./main
import ./session_tunes { mixed_book }

const second_book = """
  X:1
  T:Second
  K:G
  Bc|dBGB dBGB|d2\{a}g2 g2fe|dBGB (3ded GB|=c2A2 A2|]
  """

fn with_books(scene: fn()) {
  scenarios.run(
    main.main,
    autostart: false,
    files: [("book.abc", mixed_book), ("second.abc", second_book)],
    scene,
  )
}

fn printed(lines: [Str]) -> CommandResult { CommandResult { stdout: lines.join("\n") + "\n" } }

test "a book is imported, then skipped, and its tunes are the next one's relatives" with scenarios {
  with_books(() => {
    expect run_command("tunes.json --import book.abc") == printed([
      "Added: First",
      "Added: Untitled (1 mistake, too short)",
      "Skipped: Words only (no K: line)",
      "Added: Air (unreadable)",
      "3 added, 1 skipped.",
    ])

    // She has edited the file by hand, and even that stays.
    edited = "{read_file("tunes.json") else panic("it was made")}\n\n"
    write_file("tunes.json", edited)
    expect run_command("tunes.json --import book.abc") == printed([
      "Skipped: First (already filed)",
      "Skipped: Untitled (already filed)",
      "Skipped: Words only (no K: line)",
      "Skipped: Air (already filed)",
      "0 added, 4 skipped.",
    ])
    expect read_file("tunes.json") == edited

    expect run_command("tunes.json --import second.abc")
      == printed(["Added: Second (like First)", "1 added, 0 skipped."])
  })
}

test "a book's tunes aren't said to be like one another" with scenarios {
  with_books(() => {
    write_file("twice.abc", "{second_book}\n{second_book}")
    expect run_command("tunes.json --import twice.abc")
      == printed(["Added: Second", "Added: Second", "2 added, 0 skipped."])
  })
}

test "a title can't send commands to the terminal" with scenarios {
  with_books(() => {
    write_file("odd.abc", "X:1\nT:A\x1b[2J")
    expect run_command("tunes.json --import odd.abc")
      == printed(["Skipped: A\u{fffd}[2J (no K: line)", "0 added, 1 skipped."])
  })
}

table Refused | arguments: Str                    | reason: Str {
  no_book     | "tunes.json --import missing.abc" | "can't import: missing.abc: no such file"
  no_tunes    | "tunes.json --import other"       | "can't import: the book has no tunes"
  into_other  | "other --import book.abc"         | "can't import: the file isn't a tune notebook"
}

test "a command that fails says why, and makes or changes no file" with scenarios {
  refused = each(Refused.all)
  with_books(() => {
    write_file("other", "not a notebook")
    _ = run_command("filed.json --import book.abc")
    names = ["tunes.json", "filed.json", "other", "book.abc", "missing.abc"]
    before = names.map(name => read_file(name))
    ended = run_command(refused.arguments)
    expect ended.exit_code == 1
      and ended.stdout.is_empty()
      and ended.stderr.contains(refused.reason)
    expect names.map(name => read_file(name)) == before
  })
}

test "whatever fails, an import files all of its tunes or none" with scenarios {
  has_notebook = each(true, false)
  with_books(() => {
    if has_notebook { _ = run_command("tunes.json --import second.abc") }
    check_all_or_nothing("tunes.json --import book.abc")
  })
}

test "two imports at once act as if one ran after the other" with scenarios {
  other = each("book.abc", "second.abc")
  with_books(() => {
    // Like a window, an import gives up if the other one stalls in the middle of saving.
    check_concurrent("tunes.json --import book.abc", "tunes.json --import {other}", busy: [
      "it's busy",
    ])
  })
}
