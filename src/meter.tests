// The bar's length, and then where its strong beats are.
fn described(signature: Str, unit: Str) -> Text? {
  meter = Meter { signature: try Signature.read(signature), unit: try NoteValue.read(unit) }
  "{meter.bar_length().counted()}: {meter.strong_beats().map(beat => beat.counted()).join(" ")}"
}

expect described(each("4/4", "2/2", "C", "C|"), "1/8") == "8: 0 4"
expect described("2/4", "1/8") == "4: 0 2"
expect described("2/4", "1/16") == "8: 0 4"
expect described("2/4", "1/32") == "16: 0 8"
expect described("6/4", "1/2") == "3: 0 1 1/2"
expect described("3/4", "1/8") == "6: 0"
expect described(" 6/8 ", "1/8") == "6: 0 3"
expect described("9/8", "1/8") == "9: 0 3 6"
expect described("9/8", "1/4") == "4 1/2: 0 1 1/2 3"
expect described("12/8", "1/8") == "12: 0 3 6 9"
expect described("7/8", "1/8") == "7: 0"
expect described(each("", "4", "0/4", "4/0", "4/5", "-4/4", "100/4", "4/4/4"), "1/8") is none
expect described("4/4", each("", "8", "2/8", "1/7")) is none
