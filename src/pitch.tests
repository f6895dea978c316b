// The notes of the key's scale, from its tonic to the octave.
fn scale(key: Key) -> List<Pitch> {
  List.filled_by(8, degree => {
    step = key.tonic().step + degree
    Pitch { step, alteration: key.alteration_of(letter_at(step)) }
  })
}

fn spelled(name: Str) -> Text {
  key = Key.read(name) else return "not a key"
  scale(key)[..7].map(pitch => pitch.name()).join(" ")
}

test "the signatures of common keys" {
  expect spelled("D") == "D E F# G A B C#"
  expect spelled("Bb") == "Bb C D Eb F G A"
  expect spelled("bm") == "B C# D E F# G A"
  expect spelled("F#min") == "F# G# A B C# D E"
  expect spelled("Edor") == "E F# G A B C# D"
  expect spelled(" A Mixolydian ") == "A B C# D E F# G"
}

expect spelled(each("", "H", "Gx", "Dmi", "G##", "é", "Gé")) == "not a key"

table steps_in(mode: Mode) -> [Int; 7] {
  :major      => [2, 2, 1, 2, 2, 2, 1]
  :dorian     => [2, 1, 2, 2, 2, 1, 2]
  :phrygian   => [1, 2, 2, 2, 1, 2, 2]
  :lydian     => [2, 2, 2, 1, 2, 2, 1]
  :mixolydian => [2, 2, 1, 2, 2, 1, 2]
  :minor      => [2, 1, 2, 2, 1, 2, 2]
  :locrian    => [1, 2, 2, 1, 2, 2, 2]
}

test "every key has its mode's tones and semitones, and its name reads back" {
  key = Key { letter: each(Letter.all), alteration: each(-1, 0, 1), mode: each(Mode.all) }
  pitches = scale(key)
  expect pitches[0] == key.tonic() and Key.read(key.name()) == key
  for degree, size in steps_in(key.mode) {
    expect pitches[degree + 1].semitones() - pitches[degree].semitones() == size
  }
}

// The fiddle's lowest string is the G below middle C.
expect Pitch { step: -3, alteration: 0 }.semitones() == -5
