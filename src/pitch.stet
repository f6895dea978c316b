// Note letters, pitches and key signatures.

// `fifths` is the letter's place in the circle of fifths, which is how many sharps its major key
// has.
pub table Letter | symbol: Str | semitones: Int | fifths: Int {
  c              | "C"         | 0              | 0
  d              | "D"         | 2              | 2
  e              | "E"         | 4              | 4
  f              | "F"         | 5              | -1
  g              | "G"         | 7              | 1
  a              | "A"         | 9              | 3
  b              | "B"         | 11             | 5
}

// Reads a letter in either case.
pub fn Letter.read(byte: u8) -> Letter? {
  Letter.all.first_where(letter => letter.name[0] == byte.lower_ascii())
}

// Semitones up from the plain letter: 1 is a sharp, and -1 a flat.
pub type Alteration = Int where -2 <= it <= 2

table alteration_sign(alteration: Alteration) -> Str {
  -2 => "bb"
  -1 => "b"
  0  => ""
  1  => "#"
  2  => "##"
}

// Counts the lines and spaces of the staff, from 0 at middle C. No text is long enough to hold the
// octave marks that would pass these bounds.
pub type Step = Int where -(1 << 60) <= it <= 1 << 60

pub data Pitch { step: Step, alteration: Alteration }

pub fn letter_at(step: Int) -> Letter { Letter.all[step.floor_mod(7)] }

// How far it is above middle C.
pub fn Pitch.semitones(self) -> Int {
  12 * @step.floor_div(7) + letter_at(@step).semitones + @alteration
}

// Its name without the octave, such as "F#".
pub fn Pitch.name(self) -> Text { "{letter_at(@step).symbol}{alteration_sign(@alteration)}" }

// `fifths` is how many more sharps the mode has than the major key on the same note.
pub table Mode | fifths: Int | suffix: Str {
  major        | 0           | ""
  minor        | -3          | "m"
  dorian       | -2          | "dor"
  mixolydian   | -1          | "mix"
  lydian       | 1           | "lyd"
  phrygian     | -4          | "phr"
  locrian      | -5          | "loc"
}

// Reads a mode's suffix, or at least three letters of its name.
fn Mode.read(word: Str) -> Mode? {
  Mode.all.first_where(
    mode => word == mode.suffix or (word.size >= 3 and mode.name.starts_with(word))
  )
}

type TonicAlteration = Int where -1 <= it <= 1

pub data Key { letter: Letter, alteration: TonicAlteration, mode: Mode }

// Reads a key such as "G", "Bb", "F#m", "Ador" or "D mixolydian".
pub fn Key.read(text: Str) -> Key? {
  lower = text.trim().lower_ascii()
  letter = try Letter.read(try lower.get(0))
  alteration: TonicAlteration = match lower.get(1) {
    some('#') => 1
    some('b') => -1
    else => 0
  }

  Key { letter, alteration, mode: try Mode.read(lower[1 + alteration.abs()..].trim()) }
}

pub fn Key.tonic(self) -> Pitch { Pitch { step: Int(@letter), alteration: @alteration } }

pub fn Key.name(self) -> Text { "{@tonic().name()}{@mode.suffix}" }

// What the key signature does to a letter.
pub fn Key.alteration_of(self, letter: Letter) -> Alteration {
  sharps = @letter.fifths + 7 * @alteration + @mode.fifths
  (sharps - letter.fifths + 5).floor_div(7)
}
