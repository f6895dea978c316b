import ./outline
import ./pitch { Letter }
import ./session_tunes

fn moved_text(key: Str, notes: Str, target: Str, direction: Direction = :nearest) -> Text {
  result = moved(Tune { key, notes }, Key.read(target) else panic("it's a key"), direction)
  "{result.key} {result.notes}"
}

expect moved_text("G", "|:\{a}(3GAB =f2 [D^c]2 z>b % as Ed had it", "A")
  == "A |:\{b}(3ABc =g2 [E^d]2 z>c' % as Ed had it"

expect moved_text("Edor", "E=CB,", "A") == "Ador A=FE"
expect moved_text("D", "D^G=c", "Bb") == "Bb B,=E_A"

expect [Direction.up, :down, :nearest].map(way => moved_text("G", "G", "D", way))
  == ["D d", "D D", "D D"]

expect [Direction.up, :down, :nearest].map(way => moved_text("G", "G", "G", way))
  == ["G g", "G G,", "G G"]

expect [Direction.up, :down].map(way => moved_text("B", "B", "Bb", way)) == ["Bb b", "Bb B"]
expect moved_text("C", "^^F", "C#") fails Refusal.too_remote
expect moved_text("C", "^_F", "D") fails Refusal.unreadable

// With so few notes, an accidental or a tie often meets another note on its line.
table Piece | text: Str {
  low       | "F2"
  high      | "c"
  higher    | "f3"
  sharp     | "^F"
  natural   | "=c2"
  flat      | "_B,"
  plain     | "B,"
  stop      | "[Fc]2"
  rest      | "z"
  triplet   | "(3"
  tie       | "-"
  dotting   | ">"
  bar_line  | "| "
  repeat    | ":| "
}

fn every_pitch(typed: Tune) -> List<Int> {
  symbols = notation.read(typed.notes).tokens.map(token => token.symbol)
  heard = outline.heard_pitches(symbols, typed.read().key)
  heard.filter_map(sounding => sounding.map(found => found.semitones()))
}

test "every note moves by the same distance" (
  pieces: List<Piece>,
  from: Key,
  target: Key,
  direction: Direction,
) {
  before = Tune { key: from.name(), notes: pieces.map(piece => piece.text).join("") }
  after = moved(before, target, direction) catch Refusal.too_remote { return }
  shift = move_between(from, target, direction).semitones
  expect (shift - target.tonic().semitones() + from.tonic().semitones()).floor_mod(12) == 0
  expect every_pitch(after) == every_pitch(before).map(height => height + shift)
  expect after.read().intervals == before.read().intervals
}

test "grace notes between any two symbols change no count and no interval" (
  pieces: List<(Piece, Bool)>,
) {
  plain = Tune { notes: pieces.map(((piece, _)) => piece.text).join("") }.read()
  graced = Tune {
    notes: pieces
      .map(((piece, has_grace)) => if has_grace { "\{=F^c}{piece.text}" } else { Text(piece.text) })
      .join(""),
  }.read()

  expect graced.intervals == plain.intervals
  expect graced.bars.map(bar => (bar.length, bar.verdict))
    == plain.bars.map(bar => (bar.length, bar.verdict))
}

test "the session tunes have the same intervals in every key" {
  target = Key { letter: each(Letter.all), alteration: each(-1, 0, 1), mode: :major }
  for typed in session_tunes.all {
    expect moved(typed, target, :nearest).read().intervals == typed.read().intervals
  }
}

test "a chord name moves, whatever its quality" {
  quality = each("", "m", "maj7", "min", "dim7", "aug", "7sus4", "mmaj13")
  expect moved_text("D", `"F#` + quality + `"A`, "Eb") == `Eb "G` + quality + `"B`
}

expect moved_text("G", `"Bb/F"G "D/f#"G "Cm/eb"G "G/b"`, "A") == `A "C/G"A "E/g#"A "Dm/f"A "A/c#"`
expect moved_text("G", `["G"GB]{"D"!fermata!a}`, "A") == `A ["A"Ac]{"E"!fermata!b}`
expect moved_text("C", `"F#"`, "C#") == `C# "F##"` and moved_text("C#", `"F##"`, "C") == `C "F#"`
expect moved_text("C", each(`"F##"`, `"D/F##"`), "C#") fails Refusal.too_remote
expect moved_text("G", "G8|[K:D]A8|", "A") fails Refusal.unreadable

test "other text stays" {
  quoted = each("", "Fine", "D.C.", "A part", "am", "H7", "^G", " G", "A7b9", "C#b", "G/", "G/Bm")
  expect moved_text("G", "\"{quoted}\"", "A") == "A \"{quoted}\""
  text = each(`% "G"`, `N:"G" A`, `[N:"G" A]`, `!"G"!`, "TH")
  expect moved_text("G", text, "A") == "A {text}"
}

test "a chord name is spelled as its note is" (
  letter: Letter,
  is_raised: Bool?,
  from: Key,
  target: Key,
  direction: Direction,
) {
  (accidental, sign) = match is_raised {
    none => ("=", "")
    some(true) => ("^", "#")
    some(false) => ("_", "b")
  }

  name = "{letter.symbol}{sign}"
  note = Tune { key: from.name(), notes: "{accidental}{letter.symbol}8" }
  named = Tune { ..note, notes: "\"{name}m7/{name}\"" }
  after = moved(note, target, direction) catch Refusal.too_remote {
    expect moved(named, target, direction) fails Refusal.too_remote
    return
  }

  spelled = after.read().strong_notes[0].pitch.name()
  expect moved(named, target, direction).notes == "\"{spelled}m7/{spelled}\""
}
