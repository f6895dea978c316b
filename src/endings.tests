import random { Rng }
import ./tune { Reading, Tune }

// With so few notes, an accidental or a tie often meets another note on its line.
table Figure | symbols: Str | eighths: Int {
  plain      | "c"          | 1
  natural    | "=c"         | 1
  long       | "F2"         | 2
  flat       | "_F3"        | 3
  tied       | "=F - F"     | 2
  held_over  | "^G -"       | 1
  rest       | "z"          | 1
  stop       | "[Fc]2"      | 2
  graced     | "\{^c} G"    | 1
  triplet    | "(3 G ^c d"  | 2
  dotted     | "d > G"      | 2
  snap       | "c < A"      | 2
}

fn drawn_symbols(edit rng: Rng, eighths: Int) -> List<Text> {
  var symbols = List<Text>(), left = eighths
  while left > 0 {
    figure = Figure.all[rng.below(Figure.all.size)]
    if figure.eighths > left { continue }
    left -= figure.eighths
    for symbol in figure.symbols.words() { symbols.push(symbol) }
  }

  symbols
}

fn drawn_notes(edit rng: Rng, eighths: Int) -> Text { drawn_symbols(edit rng, eighths).join("") }

fn one_of(edit rng: Rng, signs: [Text]) -> Text { signs[rng.below(signs.size)] }

// One tune, with its endings started inside a bar, and with each ending's bar in full.
type Twins { inside: Text = "", in_full: Text = "" }

fn Twins.add(edit self, notes: Str) {
  @inside += notes
  @in_full += notes
}

// The first ending's bar is cut after any note but its last, even in a triplet or a dotted pair, or
// isn't cut at all. The later endings have any length, so they may be mistakes.
fn Twins.add_repeat(edit self, edit rng: Rng) {
  @add("{drawn_notes(edit rng, rng.below(4))}{one_of(edit rng, ["|:", "|", "||"])}")
  @add(drawn_notes(edit rng, 8))

  bar = drawn_symbols(edit rng, 8 - rng.below(2) * rng.below(4))
  is_note = bar.map(symbol => not "(\{-<>".has(symbol[0]))
  drawn_cut = rng.below(bar.size)
  cut = if is_note[..drawn_cut].has(true) and is_note[drawn_cut..].has(true) {
    drawn_cut
  } else {
    0
  }

  start = bar[..cut].join("")
  if cut > 0 { @inside += "|{start}" }

  for number in 1..=2 + rng.below(2) {
    signs: List<Text> = if number == 1 { ["|", "[", "|\n[", "| ["] } else { [":|", ":|[", ":|\n["] }
    @add("{one_of(edit rng, signs)}{number} ")
    @in_full += start
    @add(if number == 1 { bar[cut..].join("") } else { drawn_notes(edit rng, 1 + rng.below(6)) })
    if rng.below(3) == 0 { @add("|{drawn_notes(edit rng, 6 + rng.below(3))}") }
  }

  @add(one_of(edit rng, ["|| ", "|] ", ":| ", "|: "]))
}

fn expect_alike(inside: Reading, in_full: Reading) {
  expect inside.bars.map(bar => (bar.number, bar.length, bar.verdict))
    == in_full.bars.map(bar => (bar.number, bar.length, bar.verdict))
  expect Set.of(inside.remarks.map(remark => remark.message))
    == Set.of(in_full.remarks.map(remark => remark.message))
  expect inside.strong_notes.map(note => (note.bar, note.pitch))
    == in_full.strong_notes.map(note => (note.bar, note.pitch))
  expect inside.intervals == in_full.intervals
}

test "a tune reads the same whether its endings start inside a bar or have it in full" (seed: u64) {
  var rng = random.new(seed), twins = Twins {}
  for _ in 0..3 { twins.add_repeat(edit rng) }
  expect_alike(Tune { notes: twins.inside }.read(), Tune { notes: twins.in_full }.read())
}

table Scrap | text: Str {
  short     | "A2"
  long      | "B5"
  triplet   | "(3"
  dotting   | ">"
  plain     | "| "
  double    | "|| "
  opening   | "|: "
  closing   | ":| "
  first     | "[1 "
  second    | ":|2 "
}

test "however the signs are jumbled, every note is in a bar, and the cursor finds it" (
  scraps: List<Scrap>,
) {
  notes = scraps.map(scrap => scrap.text).join("")
  reading = Tune { notes }.read()
  for offset, byte in notes.bytes {
    if not byte.is_letter() { continue }
    bar = reading.bars[reading.bar_at(offset) else panic("it's in a bar")]
    expect (bar.shared_start else bar.span).start <= offset < bar.span.end
  }
}
