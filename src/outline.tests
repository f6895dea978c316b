import ./tune { Tune }

fn names(notes: Str, meter: Str = "4/4", key: Str = "D") -> Text {
  Tune { key, meter, notes }.read().strong_notes.map(note => note.pitch.name()).join(" ")
}

expect names("DEFG ABcd|fedc BAGF|") == "D A F# B"
expect names("GAB cde|f", meter: "6/8", key: "G") == "G C F#"
expect names("D2E2F2|G4A2|", meter: "3/4") == "D G"

test "a note that's held over a beat, or followed by a rest, is the one on it" {
  expect names(each("D2A4B2|", "D2A2-A2B2|", "D2A2z2B2|")) == "D A"
  expect names("z4A4|") == "A"
}

expect names("(3DEF (3GAB (3cde (3fga|(3D4E4F4|") == "D C# D E"

test "a lead-in is the end of a bar" {
  expect names("AB|d8|") == "D D"
  expect names("A2B2c2|d8|") == "B D D"
  expect names("G8|G4||A4|d8") == "G G G A D D"
}

test "an accidental lasts for its bar and octave, and through a tie" {
  expect names("=c4c4|c4=f2f2|=c4C4|") == "C C C# F C C#"
  expect names("d4=c4-|c4c4|") == "D C C C#"
}

test "a grace note isn't heard on the beat, and nor is its accidental" {
  expect names("\{=c}d4\{^g}c4|\{^g}a4g4|") == "D C# A G"
}

expect names("[DA]4[fd]4|") == "A F#"

test "intervals are the same in any key or octave" {
  (key, notes) = each(("D", "D4F4|A4G4|"), ("Bb", "B,4d4|F4e'4|"), ("C", "E4^G4|B4A4|"))
  expect Tune { key, notes }.read().intervals == [4, 3, 10]
}
