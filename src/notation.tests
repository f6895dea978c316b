fn symbols(text: Str) -> List<Symbol> { read(text).tokens.map(token => token.symbol) }

fn sounds(text: Str) -> List<Sound> {
  symbols(text).filter_map(symbol => if symbol is :sound(sound) { sound } else { none })
}

fn slips(text: Str) -> List<(Text, Problem)> {
  read(text).slips.map(slip => (Text(text[slip.span.start..slip.span.end]), slip.problem))
}

test "a letter's case and its marks give the octave" {
  expect sounds("G, C B c c' b,").map(sound => sound.notes[0].step) == [-3, 0, 6, 7, 14, 6]
}

test "accidentals" {
  expect sounds("^F _B =c ^^F __B A").map(sound => sound.notes[0].accidental)
    == [some(1), some(-1), some(0), some(2), some(-2), none]
}

test "lengths" {
  expect sounds("A A2 A/ A// A/3 A3/2 A3/ z12 [D2F2] [DF]3").map(sound => sound.length.counted())
    == ["1", "2", "1/2", "1/4", "1/3", "1 1/2", "1 1/2", "12", "2", "3"]
}

test "bar lines and repeat signs" {
  expect symbols("|") == [:bar_line(BarLine {})]
  expect symbols(each("||", "[|")) == [:bar_line(BarLine { is_double: true })]
  expect symbols("|]") == [:bar_line(BarLine { is_final: true })]
  expect symbols("|:") == [:bar_line(BarLine { starts_repeat: true })]
  expect symbols(":|2") == [:bar_line(BarLine { ends_repeat: true, starts_ending: true })]
  expect symbols(each("|2", "[2", "|12")) == [:bar_line(BarLine { starts_ending: true })]
  expect symbols(each("|1", "[1", "|1,3"))
    == [:bar_line(BarLine { starts_ending: true, starts_first_ending: true })]
  expect symbols(each("::", ":|:"))
    == [:bar_line(BarLine { ends_repeat: true, starts_repeat: true })]
}

expect symbols("(3 \{/^g2a} - > <") == [:tuplet(3), :grace_notes, :tie, :long_short, :short_long]
expect symbols("(~A.B) uc % from Mary\nvd") == symbols("ABcd")

test "a slip is pointed out, and the notes after it are still read" {
  expect slips("A é ^ B0 : (12 [DF c/99999999999 \{g|") == [
    ("é", :unknown),
    ("^", :no_letter),
    ("B0", :bad_length),
    (":", :unknown),
    ("(12", :bad_tuplet),
    ("[DF", :unclosed_stop),
    ("c/99999999999", :bad_length),
    ("\{g", :unclosed_grace),
  ]
  expect symbols("A ? B") == symbols("AB")
}

test "any text can be read, into pieces that don't overlap" (text: Text) {
  notation = read(text)
  spans = notation.tokens.map(token => token.span) + notation.slips.map(slip => slip.span)
  var end = 0
  for span in spans.sorted_by(span => span.start) {
    expect end <= span.start < span.end <= text.size
    end = span.end
  }
}

expect symbols("\{(~g>a)-z}B") == [:grace_notes] + symbols("B")
expect slips("F#") == [("#", :sharp_sign)]

test "a double bar keeps its meaning inside a longer sign" {
  expect symbols(each("||:", "[|:"))
    == [:bar_line(BarLine { is_double: true, starts_repeat: true })]
  expect symbols(":||") == [:bar_line(BarLine { is_double: true, ends_repeat: true })]
}

expect symbols("|1-3 A") == symbols("|1 A")
expect slips("A\tB\r\nc").is_empty()

test "grace notes that aren't closed yet don't swallow a repeat sign or a comment" {
  rest = each("|B", ":|B", "% ab} c\nB")
  expect symbols("A\{g{rest}") == symbols("A{rest}")
}

test "a written length is read exactly" (top: fraction.Bottom, bottom: fraction.Bottom) {
  length = "{top}/{bottom}"
  read_lengths = sounds("A{length} z{length} [DF]{length} [D{length}F]").map(sound => sound.length)
  expect read_lengths.count(found => found.top * bottom == top * found.bottom) == 4
}

test "quoted text and ornaments are kept but not counted" {
  text = each(`"Am"`, `""`, `"a|b: 50% é!"`, "!trill!", "!D.C.!", "!<(!", "T", "H", "\\", "~")
  written = read("{text}A{text}|{text}\n[{text}D2{text}F{text}]\{{text}g}B")
  expect written.slips.is_empty() and written.notes.size == 5
  expect written.tokens.map(token => token.symbol) == symbols("A|[D2F]\{g}B")
}

test "a quote that isn't closed on its line is a slip, and hides no notes" {
  expect slips("\"AB\nc\"") == [(`"`, :unknown), (`"`, :unknown)]
  expect symbols("\"AB\nc\"") == symbols("ABc")
}

test "an ornament has a name, with no space or bar line in it" {
  inside = each("", "A B", "A\tB", "A\nB", "A|B")
  expect slips("!{inside}!") == [("!", :unknown), ("!", :unknown)]
  expect symbols("!{inside}!") == symbols(inside)
}

test "an information line starts with a letter and a colon" {
  line = each("R:reel", "A:Donegal", "T:", "H:See bar |2|", "w:a-be ce", "k:G", "N: |é")
  written = read("{line}\nA\n{line}\r\n[{line}]B\n{line}")
  expect written.slips.is_empty() and written.notes.size == 2 and written.tokens.size == 2
}

test "anything else with a colon is music" {
  expect symbols("A:|\nB::\nT:|") == symbols("A :| B :: :|")
  expect slips(each(" A:B", "c A:B")) == [(":", :unknown)]
  expect slips("[A:B\nc]").first() == ("[A", Problem.unclosed_stop)
}

test "a second heading ends grace notes that are open, as a comment does" {
  expect symbols("\{g\nX:1\na}B") == symbols("\{g\n%X:1\na}B")
}

test "the opening information may have comments and blank lines among it" {
  expect after_opening_information("%%MIDI\nR:reel\n\nP:A\n% slow\nAB\nP:B") == "% slow\nAB\nP:B"
  expect after_opening_information("R:reel") == ""
  notes = each("", "\n% slow\nAB", "A:|\nR:reel")
  expect after_opening_information(notes) == notes
}
