// Chord names, such as "F#m7/A".
import scan { Scanner }
import ./pitch { Alteration, Letter, Pitch }

// The notes have no octave. A bass note may be written with a small letter.
pub data Chord { root: Pitch, quality: Text, bass: Pitch?, is_bass_small: Bool = false }

// "m" is last, since two of the others start with it.
const qualities: List<Text> = ["maj", "min", "dim", "aug", "sus", "m"]

// Returns none for any other text, such as "Fine".
pub fn Chord.read(text: Str) -> Chord? {
  if text.get(0) is not some('A'..='G') { return none }

  var input = scan.new(text)
  root = try note(edit input)
  start = input.offset()
  while eat_quality(edit input) {}
  var chord = Chord { root, quality: input.text_since(start), bass: none }
  if input.eat("/") {
    chord.is_bass_small = input.peek_byte() is some('a'..='g')
    chord.bass = try note(edit input)
  }

  if input.is_at_end() { chord } else { none }
}

fn note(edit input: Scanner) -> Pitch? {
  letter = try Letter.read(try input.peek_byte())
  _ = input.next()
  sharps = input.eat_while("#").size
  alteration = if sharps > 0 { sharps } else { -input.eat_while("b").size }
  Pitch { step: Int(letter), alteration: try Alteration.of(alteration) }
}

fn eat_quality(edit input: Scanner) -> Bool {
  for quality in qualities {
    if input.eat(quality) { return true }
  }

  not input.eat_while(ascii_set("0123456789")).is_empty()
}

pub fn Chord.name(self) -> Text {
  bass = @bass else return "{@root.name()}{@quality}"
  "{@root.name()}{@quality}/{if @is_bass_small { bass.name().lower_ascii() } else { bass.name() }}"
}
