// Time signatures: how long a bar is, and where its strong beats fall.
import ./fraction { Fraction }

// `per_whole` is how many of them make a whole note.
pub table NoteValue | per_whole: fraction.Bottom | plural: Str {
  half              | 2                          | "halves"
  quarter           | 4                          | "quarters"
  eighth            | 8                          | "eighths"
  sixteenth         | 16                         | "sixteenths"
  thirty_second     | 32                         | "thirty-seconds"
}

type BeatCount = Int where 1 <= it <= 99

// A time signature such as 6/8.
pub data Signature { count: BeatCount, value: NoteValue }

// Reads a signature such as "6/8", or the signs "C" and "C|".
pub fn Signature.read(text: Str) -> Signature? {
  trimmed = text.trim()
  if trimmed == "C" { return Signature { count: 4, value: :quarter } }
  if trimmed == "C|" { return Signature { count: 2, value: :half } }

  (top, bottom) = trimmed.cut('/')
  per_whole = try (try bottom).to_int()
  Signature {
    count: try BeatCount.of(try top.to_int()),
    value: try NoteValue.all.first_where(value => value.per_whole == per_whole),
  }
}

// Reads a note value such as "1/8".
pub fn NoteValue.read(text: Str) -> NoteValue? {
  NoteValue.all.first_where(value => text.trim() == "1/{value.per_whole}")
}

// `unit` is the length of a letter that has no number. Every length in a tune is counted in it.
pub data Meter { signature: Signature, unit: NoteValue }

fn Meter.length_of(self, count: Int) -> Fraction {
  Fraction { top: count * @unit.per_whole, bottom: @signature.value.per_whole }
}

pub fn Meter.bar_length(self) -> Fraction { @length_of(@signature.count) }

// Whether its beats divide in three, as in a jig.
pub fn Meter.is_compound(self) -> Bool { @signature.count > 3 and @signature.count % 3 == 0 }

// How far into a bar each strong beat is: every group of three in a jig, each half of the bar in a
// reel or a polka, and otherwise, as in a waltz, just the start.
pub fn Meter.strong_beats(self) -> List<Fraction> {
  count = @signature.count
  spacing = if @is_compound() { 3 } else if count % 2 == 0 { count / 2 } else { count }
  List.filled_by(count / spacing, beat => @length_of(beat * spacing))
}
