// These tests run the real main on a simulated machine.
import json
import server/scenarios {
  CommandResult, check_all_or_nothing, check_concurrent, read_file, run_command, write_file,
}
import ./library { Library }
import ./main
import ./notebook { Notebook }
import ./samples { book_of, entered, heads, notebook_of }
import ./session_tunes {
  cooleys, joy_altered, joy_in_d, joy_in_g, kesh, mixed_book, morrisons, stranger, written_out,
}
import ./tune { Tune }

const second_book = """
  X:1
  T:Second
  K:G
  Bc|dBGB dBGB|d2\{a}g2 g2fe|dBGB (3ded GB|=c2A2 A2|]
  """

fn with_books(scene: fn()) {
  scenarios.run(
    main.main,
    autostart: false,
    files: [("book.abc", mixed_book), ("second.abc", second_book)],
    scene,
  )
}

fn printed(lines: [Str]) -> CommandResult { CommandResult { stdout: lines.join("\n") + "\n" } }

test "a book is imported, then skipped, and its tunes are the next one's relatives" with scenarios {
  with_books(() => {
    expect run_command("tunes.json --import book.abc") == printed([
      "Added: First",
      "Added: Untitled (1 mistake, too short)",
      "Skipped: Words only (no K: line)",
      "Added: Air (unreadable)",
      "3 added, 1 skipped.",
    ])

    // She has edited the file by hand, and even that stays.
    edited = "{read_file("tunes.json") else panic("it was made")}\n\n"
    write_file("tunes.json", edited)
    expect run_command("tunes.json --import book.abc") == printed([
      "Skipped: First (already filed)",
      "Skipped: Untitled (already filed)",
      "Skipped: Words only (no K: line)",
      "Skipped: Air (already filed)",
      "0 added, 4 skipped.",
    ])
    expect read_file("tunes.json") == edited

    expect run_command("tunes.json --import second.abc")
      == printed(["Added: Second (like First)", "1 added, 0 skipped."])
  })
}

test "a book's tunes aren't said to be like one another" with scenarios {
  with_books(() => {
    write_file("twice.abc", "{second_book}\n{second_book.replace("Second", "Third")}")
    expect run_command("tunes.json --import twice.abc")
      == printed(["Added: Second", "Added: Third", "2 added, 0 skipped."])
  })
}

fn import_tunes(tunes: [Text]) -> CommandResult {
  write_file("settings.abc", book_of(tunes))
  run_command("tunes.json --import settings.abc")
}

fn file_as_new(tunes: [Tune]) { write_file("tunes.json", json.encode(notebook_of(tunes))) }

fn saved_notebook(path: Str = "tunes.json") -> Notebook {
  json.decode_saved<Notebook>(read_file(path) else panic("it was made"))
}

test "a book's settings of one tune make one family, and are then already filed" with scenarios {
  with_books(() => {
    tunes = [
      entered("Soldier's Joy", joy_in_d),
      entered("SOLDIER'S JOY", joy_in_g),
      entered("Soldier's Joy", stranger),
      entered("Payday", joy_in_g),
    ]
    expect import_tunes(tunes) == printed([
      "Added: Soldier's Joy",
      "Added: SOLDIER'S JOY (another setting)",
      "Added: Soldier's Joy",
      "Added: Payday",
      "4 added, 0 skipped.",
    ])
    expect heads(saved_notebook().entries) == [0, 0, 2, 3]

    saved = read_file("tunes.json")
    expect import_tunes(tunes).stdout.ends_with("\n0 added, 4 skipped.\n")
    expect read_file("tunes.json") == saved
  })
}

// Imports the two under one title, and says whether they're filed and listed as relatives.
fn expect_namesakes(tunes: [Tune], are_relatives: Bool) {
  with_books(() => {
    expect import_tunes(tunes.map(melody => entered("Gan Ainm", melody))) == printed([
      "Added: Gan Ainm",
      if are_relatives { "Added: Gan Ainm (another setting)" } else { "Added: Gan Ainm" },
      "2 added, 0 skipped.",
    ])
    expect heads(saved_notebook().entries) == if are_relatives { [0, 0] } else { [0, 1] }

    filed = Library.new(saved_notebook())
    for melody in tunes {
      expect filed.relatives(melody.read().intervals).size == if are_relatives { 2 } else { 1 }
    }
  })
}

test "a jig and a reel with their repeats written out are strangers" with scenarios {
  (jig, reel) = (written_out(kesh), written_out(cooleys))
  expect_namesakes(each([jig, reel], [reel, jig]), are_relatives: false)
}

test "four bars are a relative of their own tune, and not of a stranger" with scenarios {
  scrap = Tune { ..kesh, notes: "G3 GAB|A3 ABd|edd gdd|edB dBA|" }
  (whole, are_relatives) = each((morrisons, false), (kesh, true), (written_out(kesh), true))
  expect_namesakes(each([scrap, whole], [whole, scrap]), are_relatives)
}

test "a setting's variants follow it into the family that she had" with scenarios {
  with_books(() => {
    file_as_new([Tune { ..joy_in_d, title: "Soldier's Joy" }])
    expect import_tunes([
      entered("Soldier's Joy", Tune { ..joy_in_g, notes: joy_in_g.notes.replace("g2fe", "g2f") }),
      entered("Payday", stranger, "N:Variant of X:1\n"),
    ])
      == printed([
        "Added: Soldier's Joy (1 mistake, another setting)",
        "Added: Payday",
        "2 added, 0 skipped.",
      ])
    expect heads(saved_notebook().entries) == [0, 0, 0]
  })
}

test "an untitled tune is only like another" with scenarios {
  with_books(() => {
    file_as_new([Tune { ..joy_in_d, title: "Untitled" }])
    expect import_tunes(["K:G\n{joy_in_g.notes}\n"])
      == printed(["Added: Untitled (like Untitled)", "1 added, 0 skipped."])
    expect heads(saved_notebook().entries) == [0, 1]
  })
}

test "a line that names an earlier tune decides the family by itself" with scenarios {
  with_books(() => {
    expect import_tunes([
      entered("Cooley's", stranger),
      entered("Joy", joy_in_d),
      entered("Joy", joy_in_g, "N:Variant of X:1\n"),
    ]) == printed(["Added: Cooley's", "Added: Joy", "Added: Joy", "3 added, 0 skipped."])
    expect heads(saved_notebook().entries) == [0, 1, 0]
  })
}

test "a setting joins the closest of her tunes with its title" with scenarios {
  has_closer = each(false, true)
  with_books(() => {
    file_as_new(if has_closer { [joy_altered, joy_in_d] } else { [joy_altered] })
    expect import_tunes([entered("Joy", joy_in_g)])
      == printed(["Added: Joy (another setting)", "1 added, 0 skipped."])
    expect heads(saved_notebook().entries) == if has_closer { [0, 1, 1] } else { [0, 0] }
  })
}

test "settings that she has kept apart come back apart, but only in an empty notebook"
    with scenarios {
  with_books(() => {
    file_as_new([joy_altered, joy_in_d])
    _ = run_command("tunes.json --export out.abc")
    expect run_command("tunes.json --import out.abc").stdout.ends_with("\n0 added, 2 skipped.\n")
    expect run_command("new.json --import out.abc")
      == printed(["Added: Joy", "Added: Joy", "2 added, 0 skipped."])
    expect heads(saved_notebook("new.json").entries) == [0, 1]

    file_as_new([stranger])
    expect run_command("tunes.json --import out.abc")
      == printed(["Added: Joy", "Added: Joy (another setting)", "2 added, 0 skipped."])
    expect heads(saved_notebook().entries) == [0, 1, 1]
  })
}

test "a notebook whose only tune was removed is empty, but its numbers aren't used again"
    with scenarios {
  with_books(() => {
    var emptied = notebook_of([stranger])
    removed = emptied.apply(:remove(emptied.entries[0]))
    write_file("tunes.json", json.encode(emptied))
    tunes = [entered("Joy", joy_altered), entered("Joy", joy_in_d, "N:Starts a family\n")]
    expect import_tunes(tunes) == printed(["Added: Joy", "Added: Joy", "2 added, 0 skipped."])

    entries = saved_notebook().entries
    expect heads(entries) == [0, 1]
    expect entries.all(entry => entry.id != removed.id and entry.family != removed.family)
  })
}

test "books that each start with a byte order mark can be joined" with scenarios {
  first = "\u{feff}X:1\n{entered("One", joy_in_d)}"
  second = "\u{feff}X:1\n{entered("Two", morrisons)}\nX:2\n{entered("Three", kesh)}"
  between = each("\n", "")
  with_books(() => {
    write_file("joined.abc", "{first}{between}{second}")
    expect run_command("tunes.json --import joined.abc")
      == printed(["Added: One", "Added: Two", "Added: Three", "3 added, 0 skipped."])
    expect saved_notebook().entries.all(entry => not entry.tune.notes.contains("\u{feff}"))
  })
}

test "a title can't send commands to the terminal" with scenarios {
  with_books(() => {
    write_file("odd.abc", "X:1\nT:A\x1b[2J")
    expect run_command("tunes.json --import odd.abc")
      == printed(["Skipped: A\u{fffd}[2J (no K: line)", "0 added, 1 skipped."])
  })
}

const two_tunes = `{"entries":[{"family":7,"tune":{"title":"100% Reel",`
  + `"notes":"S:my own recording\nAFDF AFDF|\n\nA2d2 d2cB|]"}},`
  + `{"family":7,"tune":{"title":"Another","key":"G","notes":"dBGB dBGB|d2g2 g2fe|]"}}]}`

const two_tunes_written = """
  X:1
  T:100\\% Reel
  M:4/4
  L:1/8
  S:my own recording
  K:D
  AFDF AFDF|
  A2d2 d2cB|]

  X:2
  T:Another
  M:4/4
  L:1/8
  N:Variant of X:1
  K:G
  dBGB dBGB|d2g2 g2fe|]

  """

test "an export adds nothing to its own notebook, and makes an empty one the same" with scenarios {
  with_books(() => {
    write_file("tunes.json", two_tunes)
    expect run_command("tunes.json --export out.abc") == printed(["Wrote 2 tunes."])
    expect read_file("out.abc") == two_tunes_written
    expect run_command("tunes.json --import out.abc").stdout.ends_with("\n0 added, 2 skipped.\n")
    expect read_file("tunes.json") == two_tunes

    expect run_command("new.json --import out.abc").stdout.ends_with("\n2 added, 0 skipped.\n")
    expect run_command("new.json --export again.abc") == printed(["Wrote 2 tunes."])
    expect read_file("again.abc") == two_tunes_written
  })
}

test "a notebook of one tune or none can be exported" with scenarios {
  with_books(() => {
    write_file("tunes.json", `{"entries":[]}`)
    expect run_command("tunes.json --export none.abc") == printed(["Wrote 0 tunes."])
    expect read_file("none.abc") == ""
    _ = run_command("tunes.json --import second.abc")
    expect run_command("tunes.json --export one.abc") == printed(["Wrote 1 tune."])
  })
}

test "an import that adds nothing still makes a missing notebook" with scenarios {
  with_books(() => {
    write_file("words.abc", "X:1\nT:Words only\n")
    expect run_command("tunes.json --import words.abc")
      == printed(["Skipped: Words only (no K: line)", "0 added, 1 skipped."])
    expect run_command("tunes.json --export out.abc") == printed(["Wrote 0 tunes."])
  })
}

test "a mistake in the command line exits with 2, and makes no notebook" with scenarios {
  arguments = each("--import", "--import a.abc --import b.abc", "--merge")
  with_books(() => {
    expect run_command("tunes.json {arguments}").exit_code == 2 and read_file("tunes.json") is none
  })
}

table Refused | arguments: Str                                        | reason: Str {
  no_book     | "tunes.json --import missing.abc"                     | "can't import: missing.abc: no such file"
  no_tunes    | "tunes.json --import other"                           | "can't import: the book has no tunes"
  into_other  | "other --import book.abc"                             | "can't import: the file isn't a tune notebook"
  no_notebook | "tunes.json --export missing.abc"                     | "can't export: tunes.json: no such file"
  from_other  | "other --export missing.abc"                          | "can't export: the file isn't a tune notebook"
  over_book   | "filed.json --export book.abc"                        | "exists"
  over_itself | "filed.json --export filed.json"                      | "exists"
  both        | "filed.json --import second.abc --export missing.abc" | "one at a time"
}

test "a command that fails says why, and makes or changes no file" with scenarios {
  refused = each(Refused.all)
  with_books(() => {
    write_file("other", "not a notebook")
    _ = run_command("filed.json --import book.abc")
    names = ["tunes.json", "filed.json", "other", "book.abc", "missing.abc"]
    before = names.map(name => read_file(name))
    ended = run_command(refused.arguments)
    expect ended.exit_code == 1
      and ended.stdout.is_empty()
      and ended.stderr.contains(refused.reason)
    expect names.map(name => read_file(name)) == before
  })
}

test "whatever fails, an import files all of its tunes or none" with scenarios {
  has_notebook = each(true, false)
  with_books(() => {
    if has_notebook { _ = run_command("tunes.json --import second.abc") }
    check_all_or_nothing("tunes.json --import book.abc")
  })
}

test "two imports at once act as if one ran after the other" with scenarios {
  other = each("book.abc", "second.abc")
  with_books(() => {
    // Like a window, an import gives up if the other one stalls in the middle of saving.
    check_concurrent("tunes.json --import book.abc", "tunes.json --import {other}", busy: [
      "it's busy",
    ])
  })
}

test "whatever fails, an export writes the whole book or none" with scenarios {
  with_books(() => {
    write_file("tunes.json", two_tunes)
    check_all_or_nothing("tunes.json --export out.abc")
  })
}
