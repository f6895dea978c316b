import ./book_reader { read }
import ./importing
import ./notebook { Notebook }
import ./session_tunes { joy_in_d, joy_in_g, stranger }

fn library_of(entries: [Entry]) -> Library { Library.new(Notebook { entries }) }

// What's written after the L: line of a tune in G that comes second in the book.
fn written_notes(notes: Str, is_variant: Bool = false) -> Text {
  text = write(library_of([
    Entry { family: 1, tune: Tune {} },
    Entry { family: if is_variant { 1 } else { 2 }, tune: Tune { key: "G", notes } },
  ]))
  text.split_text("L:1/8\n").last() else panic("there's always a part")
}

expect written_notes("\nR:reel\n % slow\n\nT:Too\nP:A\nS:Ed\nA8| \r\n \nw:la\n")
  == "R:reel\n % slow\nT:Too\nK:G\nP:A\nS:Ed\nA8| \nw:la\n"

expect written_notes("X:5\nR:reel\nA8|\nX:6\nX:|") == "%X:5\nR:reel\nK:G\nA8|\n%X:6\nX:|\n"
expect written_notes("A:|\nR:reel") == "K:G\nA:|\nR:reel\n"

test "a line of the notes stays out of the header if it would change the key or the family" {
  expect written_notes("M:6/8\nK:A\nR:reel") == "M:6/8\nK:G\nK:A\nR:reel\n"
  expect written_notes("N:Variant of X:1") == "K:G\nN:Variant of X:1\n"
  expect written_notes("N:Variant of X:2") == "N:Variant of X:2\nK:G\n"
  expect written_notes("N:Variant of X:1", true) == "N:Variant of X:1\nN:Variant of X:1\nK:G\n"
  expect written_notes("N:Starts a family") == "K:G\nN:Starts a family\n"
}

// Which tunes of an export are kept apart. Each is given with its family.
fn kept_apart(filed: [(Int, Tune)]) -> List<Bool> {
  library = library_of(filed.map(((family, member)) => Entry { family, tune: member }))
  read(write(library)).map(item => item.starts_family)
}

test "an export keeps a head apart only if it would be another setting" {
  other = Tune { ..stranger, title: "Joy" }
  expect kept_apart([(1, joy_in_d), (2, joy_in_g)]) == [false, true]
  expect kept_apart([(1, stranger), (2, joy_in_g), (1, joy_in_d)]) == [false, false, true]
  expect kept_apart([(1, joy_in_d), (1, joy_in_g)]) == [false, false]
  expect kept_apart([(1, joy_in_d), (2, other)]) == [false, false]
  expect kept_apart([(1, joy_in_d), (2, Tune { ..joy_in_g, title: "Payday" })]) == [false, false]
}

test "it goes by the titles as the book has them" {
  broken = Tune { ..joy_in_d, title: "Old\nJoy" }
  expect kept_apart([(1, broken), (2, Tune { ..joy_in_g, title: "Old Joy" })]) == [false, true]
}

fn through_a_book(library: Library) -> Library {
  Library.new(importing.plan(Notebook {}, read(write(library))).notebook)
}

data Seen { title: Text, head: Size?, counts: List<Text>?, relatives: List<Int> }

// What she can see of each tune, in Ctrl-O's order. Other tunes are named by their rows.
fn seen_in(library: Library) -> List<Seen> {
  order = library.catalog.map(listed => listed.index)
  library.catalog.map(listed => {
    filed = library.entry(listed.index).tune
    head = order.find(listed.head else listed.index)
    reading = filed.read() catch _ {
      return Seen { title: filed.title, head, counts: none, relatives: [] }
    }

    Seen {
      title: filed.title,
      head,
      counts: reading.bars.map(bar => "{bar.length.counted()} {bar.verdict}"),
      relatives: library.relatives(reading.intervals)
        .filter_map(found => order.find(found.index))
        .sorted(),
    }
  })
}

// Lines of notes that a book could take for something else.
table Line       | text: Str {
  blank          | " "
  reel           | "AFDF AFDF|A2d2 d2cB|AFDF AFDF|G2E2 E2FG|"
  other          | "G2BG dGBG|B2BA BcBA|G2BG dGBG|A2AG AcBA|\r"
  repeat         | "X:|A4"
  keyed_repeat   | "K::B4"
  open_grace     | "\{g"
  closed_grace   | "a}B2"
  comment        | "% K:A"
  title          | "T:Another"
  key            | "K:Bb"
  hidden_key     | "\u{feff}K:F"
  hidden_number  | "\u{feff}X:1"
  hidden_blank   | "\u{feff}"
  meter          | "M:3/4"
  unit           | "L:1/4"
  number         | "X:1"
  second_part    | "P:B"
  first_variant  | "N:Variant of X:1"
  second_variant | "N: Variant of X:02 % Ed's"
  apart          | "N:Starts a family"
}

table Heading | title: Str  | key: Str   | meter: Str | unit: Str {
  usual       | "Reel"      | "D"        | "4/4"      | "1/8"
  spaced      | "reel"      | " A\ndor"  | "2/4 "     | "1/8\n"
  marked      | `|50% \% \` | "G"        | "C|"       | "1/16"
  commented   | ":é"        | "D % or G" | "4/4"      | "1/8"
  no_key      | "X:1"       | ""         | "4/4"      | "1/8"
  no_meter    | "Air"       | "D"        | ""         | "1/8"
  no_unit     | "Air"       | "D"        | "4/4"      | ""
}

test "a notebook reads back with the same titles, families, counts and relatives" (
  drawn: List<(u8, Heading, List<Line>)>,
) {
  library = library_of(drawn.first_items(8).map(((family, heading, lines)) => Entry {
    family: family % 3,
    tune: Tune {
      title: heading.title,
      key: heading.key,
      meter: heading.meter,
      unit: heading.unit,
      notes: lines.first_items(8).map(line => line.text).join("\n"),
    },
  }))

  back = through_a_book(library)
  expect seen_in(back) == seen_in(library)
  expect write(back) == write(library)
}

test "so does one with any text in it" (first: Tune, notes: Text, is_variant: Bool) {
  entries = [
    Entry { family: 1, tune: first },
    Entry { family: if is_variant { 1 } else { 2 }, tune: Tune { title: first.title, notes } },
  ]

  // A header line can't have a line break, and an import trims a title and fills in a blank one.
  title = if first.title.is_blank() { "Untitled" } else { first.title.trim().replace("\n", " ") }
  expect seen_in(through_a_book(library_of(entries)))
    == seen_in(library_of(entries)).map(seen => Seen { ..seen, title })
}

test "a tune with a mark at the start of a line is already filed when its export comes back" {
  entries = [Entry { family: 1, tune: Tune { title: "One", notes: "A8|\n\u{feff}X:1\nT:Two" } }]
  back = importing.plan(Notebook { entries }, read(write(library_of(entries))))
  expect back.outcomes == [:already_filed]
}
