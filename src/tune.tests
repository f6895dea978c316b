fn messages(notes: Str) -> List<Text> {
  Tune { notes }.read().remarks.map(remark => remark.message)
}

expect Tune { key: "H" }.read() fails BadHeading.key
expect Tune { meter: "4/" }.read() fails BadHeading.meter
expect Tune { unit: "" }.read() fails BadHeading.unit

test "remarks come in the order of the text, and a lead-in has no number of its own" {
  expect messages("A|d8|\{g}(3ABc d4 ?|(3AB|d9|") == [
    "Bar 2 is too short: it has 6 of 8 eighths.",
    `"?" isn't part of the notation.`,
    `"(3" needs more notes in its bar.`,
    "Bar 3 is too short: it has 1 1/3 of 8 eighths.",
    "Bar 4 is too long: it has 9 of 8 eighths.",
  ]
}

test "a long lead-in is a question and not a mistake" {
  expect messages("d7|d8|") == ["Is that a lead-in to bar 1? It has 7 of 8 eighths."]
  expect Tune { notes: "d7|d8|" }.read().mistake_count() == 0
}

test "a grace note takes no time, even in a triplet, a dotted pair or a bar of its own" {
  expect messages("\{g}A|(3\{g}A\{ag}Bc d\{e}>\{g}d B-\{c}B d2|\{g}|d7\{e}|]").is_empty()
}

test "the bar at a place in the text" {
  reading = Tune { notes: "|:A|d8| e8" }.read()
  expect [0, 2, 3, 4, 7, 8, 10].map(offset => reading.bar_at(offset))
    == [none, some(0), some(0), some(1), some(1), some(2), some(2)]
}

test "any notes can be read" (notes: Text) {
  for remark in Tune { notes }.read().remarks { expect remark.span.end <= notes.size }
}
