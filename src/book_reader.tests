import ./session_tunes { mixed_book }

fn tunes(text: Str) -> List<Tune> { read(text).map(item => item.tune) }

fn with_header(lines: Str) -> Tune { tunes("X:1\n{lines}\nK:G\nG8|")[0] }

fn named_tunes(text: Str) -> List<Size?> { read(text).map(item => item.variant_of) }

test "a book's tunes are read, with either kind of line end" {
  text = mixed_book.replace("\n", each("\n", "\r\n"))
  first_notes = """
    R:reel
    FG|"D"AFDF AFDF|A2d2 !trill!d2cB|\\
    AFDF AFDF|"Em"G2E2 TE2|]
    """
  expect tunes(text) == [
    Tune { title: "First", key: "Dmaj", notes: first_notes },
    Tune { title: "Untitled", key: "G", meter: "2/4", unit: "1/16", notes: "G8|A7|]" },
    Tune { title: "Words only", key: "" },
    Tune { title: "Air", key: "G", meter: "none", notes: "G2AB c4|" },
  ]
  expect read(text).map(item => item.has_key) == [true, true, false, true]

  first = tunes(text)[0].read()
  expect first.bars.map(bar => bar.length.counted()) == ["2", "8", "8", "8", "6"]
  expect first.mistake_count() == 0
}

test "a book is UTF-8 or else Latin-1, and may start with a byte order mark" {
  letter = each(copy "í".bytes, [0xed])
  contents = concat([each("", "\u{feff}"), "X:1\r\nT:S", letter, " Bheag\r\nK:D\r\nde|\r\nf8|\r\n"])
  expect read(contents).map(item => item.tune) == [Tune { title: "Sí Bheag", notes: "de|\nf8|" }]
}

// An empty book may be just a mark, so joining can put several in a row.
test "marks at the start of any lines of a UTF-8 book change nothing" (counts: [u8; 32]) {
  line_end = each("\n", "\r\n")
  var marked = ""
  for at, line in mixed_book.lines() {
    marked += "{"\u{feff}".repeat(counts[at] % 3)}{line}{line_end}"
  }

  expect read(marked) == read(mixed_book)
}

test "the mark's bytes are kept inside a line, and are letters in a Latin-1 book" {
  expect tunes("X:1\nK:D\nA4\u{feff}B4|")[0].notes == "A4\u{feff}B4|"
  expect read(concat(["X:1\nT:S", [0xed], "\nK:D\n\u{feff}A8|"]))[0].tune.notes == "ï»¿A8|"
}

test "text outside the tunes is ignored" {
  expect tunes("M:6/8\nX:1\nK:D\nA8|\n \t\nB8|\nT:Stray\nX:\nK:D\nX:|").map(found => found.notes)
    == ["A8|", "X:|"]
  expect tunes(each("", "T:No number\nK:D\nA8|", " X:1\nK:D", "%X:1\nK:D")).is_empty()
}

test "other header lines go at the top of the notes, as they're written" {
  expect tunes("X:1\n% old \nT:A\nT:B % too\nM:C\nM:3/4\nL:1/4\nL:1/8\nK:G\n A4| \nT:C\nK:A") == [
    Tune {
      title: "A",
      key: "G",
      meter: "C",
      unit: "1/4",
      notes: "% old \nT:B % too\nM:3/4\nL:1/8\n A4| \nT:C\nK:A",
    },
  ]
}

expect with_header(`T: 100\% \%\% Reel % or 99\%`).title == "100% %% Reel"
expect with_header(each("R:reel", "T:", "T: % later", "T:\u{a0}\nT:Second")).title == "Untitled"
expect with_header("T::-)").title == ":-)"

expect with_header("M:\nL:")
  == Tune { title: "Untitled", key: "G", meter: "", unit: "", notes: "G8|" }

expect with_header("M:{each("2/4", "3/8", "5/8", "11/16", "1/2")}").unit == "1/16"
expect with_header("M:{each("3/4", "6/8", "12/16", "C", "C|", "none")}").unit == "1/8"

test "a variant names the latest earlier tune with that number, and the line is dropped" {
  text = "X:3\nK:D\nX: 3 % again\nK:D\nX:1\nN: Variant of X:3 % Ed's\nK:D\nA8|"
  expect named_tunes(text) == [none, none, some(1)] and tunes(text)[2].notes == "A8|"
}

test "any other N: line stays in the notes" {
  line = each("N:Variant of X:2", "N:Variant of X:3", "N:Variant of X:1 or so", "N:See X:1")
  text = "X:1\nK:D\nX:2\n{line}\nK:D\nN:Variant of X:1\nX:3\nK:D"
  expect named_tunes(text) == [none, none, none]
  expect tunes(text)[1].notes == "{line}\nN:Variant of X:1"
}

test "a header's first line that keeps a tune apart is dropped" {
  line = each("N:Starts a family", "N: Starts a family % for now")
  items = read("X:1\n{line}\n{line}\nK:D\nX:2\nN:Starts a family feud\nK:D\n{line}")
  expect items.map(item => item.starts_family) == [true, false]
  expect items.map(item => item.tune.notes) == ["{line}", "N:Starts a family feud\n{line}"]
}

test "any bytes can be read" (before: List<u8>, after: List<u8>) {
  start = each("X:", "X:1\nT:", "X:1\nN:Variant of X:", "X:1\nM:")
  expect not read(concat([before, "\nX:1\n", start, after])).is_empty()
}
