import random
import ./drawn_tunes { DrawnTune }

fn messages(notes: Str) -> List<Text> {
  Tune { notes }.read().remarks.map(remark => remark.message)
}

expect Tune { key: "H" }.read() fails BadHeading.key
expect Tune { meter: "4/" }.read() fails BadHeading.meter
expect Tune { unit: "" }.read() fails BadHeading.unit

test "remarks come in the order of the text, and a lead-in has no number of its own" {
  expect messages("A|d8|\{g}(3ABc d4 ?|(3AB|d9|") == [
    "Bar 2 is too short: it has 6 of 8 eighths.",
    `"?" isn't part of the notation.`,
    `"(3" needs more notes in its bar.`,
    "Bar 3 is too short: it has 1 1/3 of 8 eighths.",
    "Bar 4 is too long: it has 9 of 8 eighths.",
  ]
}

test "a long lead-in is a question and not a mistake" {
  expect messages("d7|d8|") == ["Is that a lead-in to bar 1? It has 7 of 8 eighths."]
  expect Tune { notes: "d7|d8|" }.read().mistake_count() == 0
}

test "a grace note takes no time, even in a triplet, a dotted pair or a bar of its own" {
  expect messages("\{g}A|(3\{g}A\{ag}Bc d\{e}>\{g}d B-\{c}B d2|\{g}|d7\{e}|]").is_empty()
}

fn counts(notes: Str) -> Text {
  Tune { notes }.read().bars.map(bar => bar.length.counted()).join(" ")
}

test "endings may start inside a bar" {
  notes = each("|:g8|g6|1 ef:|2 ga||a8|]", "|:g8|g6[1 ef:|[2 ga||a8|]")
  expect counts(notes) == "8 8 8 8" and messages(notes).is_empty()
}

expect messages(each("|:g8|g6|1", "|:g8|g6|1 e")).is_empty()

test "endings that start inside a bar may complete a lead-in" {
  notes = "|:D2|g8|g4|1 ef:|2 ga||a8|]"
  expect counts(notes) == "2 8 6 6 8" and messages(notes).is_empty()
}

test "each ending is judged with the start that they share" {
  expect messages("|:g8|g6|1 e:|2 ga||a8|]") == ["Bar 2 is too short: it has 7 of 8 eighths."]
  expect messages("|:g8|g6|1 ef:|2 gab||a8|]") == ["Bar 3 is too long: it has 9 of 8 eighths."]
}

test "a short bar isn't a shared start if it doesn't fit in a bar with the first ending" {
  expect messages("|:g8|g7|1 g8:|2 g8||") == ["Bar 2 is too short: it has 7 of 8 eighths."]
}

test "a shared start is counted with the ending, so a triplet or a dotted pair may cross the sign" {
  notes = each("|:g8|g5(3ab|1 cd:|2 ef||", "|:g8|g6e>|1 f:|2 a||")
  expect counts(notes) == "8 8 8" and messages(notes).is_empty()
}

test "a whole bar isn't a shared start, and nor is one before a repeat sign or a second ending" {
  expect counts("|:g8|g8|1") == "8 8" and counts("|:g8|g8|1 :|2 a8") == "8 8 8"
  expect counts("D2|:[1 G6:|2 G6||") == "2 6 6"
  expect counts("|:g8|g6|2 ef||") == "8 6 2"
}

test "a bar that has a shared start doesn't become another" {
  expect counts("A2[1 :|2 A2[1 B:|2 c") == "2 4 1 1"
}

test "a shared start goes to every ending of its own repeat, and to no other" {
  expect counts("|:g8|g6|1,3 ef|g8:|2 ga|g8:|4 ab|g8||") == "8 8 8 8 8 8 8"
  expect counts("|:g8|g6|1 ef||g8:|2 ga||") == "8 8 8 8"
  expect counts("|:g8|g6|1 ef:|2 ga{each("||", "|:", ":|", "|]")}a8:|2 a8") == "8 8 8 8 8"
  expect counts("|:g8|g6|1 ef:|2 ga|a8|1 a8:|2 a8") == "8 8 8 8 8 8"
}

test "an ending may have no notes of its own, or have them after a new line" {
  expect counts("|:g8|g6|1 ef:|2") == "8 8 6" and messages("|:g8|g6|1 ef:|2").is_empty()
  expect counts("|:D2|g8|g6|1 :|2 ga||") == "2 8 6 8"
  expect counts("|:g8|g6|1 ef:|2 ||ab|a8") == "8 8 6 2 8"
  expect counts("|:g8|g6|1\n|ef:|2\n|ga||") == "8 8 8"
}

test "a shared start may open its part, which keeps a lead-in before its sign" {
  expect counts("|:g6|1 ef:|2 ga||") == "8 8"
  notes = "G8|G6|ef{each("|:", "||")}g4|1 ef:|2 ga||"
  expect counts(notes) == "8 6 2 6 6" and messages(notes).is_empty()
}

test "the bar before a shared start isn't part of it" {
  expect counts("|:D2|g4|1 ef:|2 ga||") == "2 6 6"
  expect messages("|:g8|g2|g4|1 ef:|2 ga||")[0] == "Bar 2 is too short: it has 2 of 8 eighths."
}

fn marked(notes: Str) -> List<Text> {
  Tune { notes }.read().remarks.map(remark => Text(notes[remark.span.start..remark.span.end]))
}

test "a remark marks an ending's own notes, and a slip in a shared start is pointed out once" {
  expect marked("|:g8|g6|1 e:|2 gab||") == ["e", "gab"]
  expect marked("|:g8|>g2?g5|1 ef:|2 ga||") == [">", "?"]
}

test "a shared start is in the first ending's bar" {
  reading = Tune { notes: "g8|g6|1 ef:|2 ga:|3" }.read()
  expect [2, 3, 5, 8, 10, 14, 16, 19].map(offset => reading.bar_at(offset))
    == [some(0), some(1), some(1), some(1), some(1), some(2), some(2), some(3)]
}

test "the bar at a place in the text" {
  reading = Tune { notes: "|:A|d8| e8" }.read()
  expect [0, 2, 3, 4, 7, 8, 10].map(offset => reading.bar_at(offset))
    == [none, some(0), some(0), some(1), some(1), some(2), some(2)]
}

test "any notes can be read" (notes: Text) {
  for remark in Tune { notes }.read().remarks { expect remark.span.end <= notes.size }
}

fn check_drawn_tune(seed: u64, meter: Meter, key: Key) {
  var rng = random.new(seed)
  var drawn = DrawnTune.new(edit rng, meter)
  in_d = drawn.written_in(edit rng, Key { letter: :d, alteration: 0, mode: :major }, false)
  drawn.settle_double_readings(in_d.read().bars.map(bar => bar.verdict))
  for has_grace_notes in [false, true] {
    reading = drawn.written_in(edit rng, key, has_grace_notes).read()
    expect reading.bars.map(bar => bar.verdict) == drawn.verdicts()
    expect reading.mistake_count() == 0
    expect reading.intervals.map(interval => Int(interval)) == drawn.intervals()
  }
}

test "a well-made tune reads as it sounds, in any key and meter" (
  seed: u64,
  meter: Meter,
  key: Key,
) {
  check_drawn_tune(seed, meter, key)
}

// In a short bar, lead-ins and last bars often add up by chance.
test "so does one in a dance meter" (seed: u64, unit: NoteValue, key: Key) {
  for name in ["2/4", "3/4", "4/4", "6/8", "9/8"] {
    check_drawn_tune(
      seed,
      Meter { signature: Signature.read(name) else panic("it's a meter"), unit },
      key,
    )
  }
}

test "a chord name doesn't hide a short bar" {
  expect messages(`"Am"A8|"D"A7|G8|]`) == ["Bar 2 is too short: it has 7 of 8 eighths."]
}

test "information isn't counted, but a note before a repeat sign is" {
  notes = each("P:A\nG8|G7\nA:|", "G8|G7\nA::", "G8|[P:B]G8|]")
  expect counts(notes) == "8 8" and messages(notes).is_empty()
}

test "a second key, meter, unit or tune is one mistake, and isn't counted" {
  field = each("K:G", "M:6/8", "L:1/16", "X:2")
  (before, written, after) = each(("", "[{field}]", ""), ("\n", field, "\n"), ("\n", field, "\r\n"))
  notes = "G8|{before}{written}{after}G8|]"
  expect counts(notes) == "8 8"
  expect messages(notes) == [`"` + written + `" isn't counted, since a tune has one key and meter.`]
}

// Each has a * wherever something may be put into it.
table Phrase | parts: Str {
  long       | "F4"
  sharp      | "^F2"
  triplet    | "(3*A*B*c"
  dotted     | "d*>*B"
  tied       | "F*-*|*F"
  stop       | "[*D2*f*]"
  graced     | "\{*g*a*}*e2"
  rest       | "z2"
  bar_line   | "| "
  repeat     | "|: "
  first      | "|1 "
  second     | ":|*[2 "
}

table Aside | text: Str {
  nothing   | ""
  chord     | `"F#m7/A"`
  words     | `"a2|b: 5%}]"`
  ornament  | "!fermata!"
  trill     | "T"
  hold      | "H"
  roll      | "~"
  goes_on   | "\\"
  field     | "[r:a2|b: 5%]"
  line      | "\nT:a2|b: [c] \"d\n"
}

test "nothing that's only kept changes a count, a mistake or an interval" (
  phrases: List<(Phrase, Aside)>,
) {
  var plain = "", notes = ""
  for (phrase, aside) in phrases {
    // An information line needs a line break, and that's a slip in a double stop with or without
    // it.
    plain += "*{phrase.parts}*".replace("*", if aside is :line { "\n" } else { "" })
    notes += "*{phrase.parts}*".replace("*", aside.text)
  }

  (before, after) = (Tune { notes: plain }.read(), Tune { notes }.read())
  expect after.intervals == before.intervals and after.mistake_count() == before.mistake_count()
  expect after.bars.map(bar => (bar.length, bar.verdict))
    == before.bars.map(bar => (bar.length, bar.verdict))
}
