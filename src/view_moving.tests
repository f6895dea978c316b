// Moving the draft to another key, with Ctrl-T.
import system { FakeDisk }
import ./desk { Desk, down, transpose, up }
import ./session_tunes { kesh, kesh_in_a }
import ./tune { Tune }

with Fs, Disk, FileInfo, FileControl = FakeDisk.new()

test "moving the draft to another key keeps its relatives" {
  var desk = Desk([kesh])
  expect desk.type_tune(kesh_in_a).contains("a tone higher")
  expect desk.press("{transpose}G").contains("nearest G")
  screen = desk.press("\r")
  expect screen.contains("Key: G") and screen.contains("The Kesh, in G")
  expect screen.contains("at the same pitch")
  expect desk.press("{transpose}G{down}").contains("D,|:G,")
  expect desk.press("{transpose}G{up}").contains("D|:G\{A}")
}

test "a tune that's been moved down is said to be lower" {
  var desk = Desk([kesh])
  _ = desk.type_tune(kesh)
  expect desk.press("{transpose}D{down}").contains("is a fourth lower.")
  expect desk.press("{transpose}G{down}").contains("is an octave lower.")
}

test "Ctrl-T moves chord names, and leaves other text" {
  var desk = Desk()
  _ = desk.press("S:Bb whistle tape\r" + `"D"d4 "A7/C#"c4|"G"B4 "Fine"!fermata!A4|]`)
  _ = desk.press("{transpose}F\r")
  expect desk.app.draft.tune.notes
    == "S:Bb whistle tape\n" + `"F"f4 "C7/E"e4|"Bb"d4 "Fine"!fermata!c4|]`
}

test "a tune that can't be moved stays as it was, and she's told why" {
  (typed, target, reason) = each(
    (Tune { notes: "G8|?|" }, "A", "Mend what can't be read before moving the tune."),
    (Tune { key: "C", notes: "^^F8|" }, "C#", "That key would need a triple sharp or flat."),
  )
  var desk = Desk()
  _ = desk.type_tune(typed)
  expect desk.press("{transpose}{target}\r").contains(reason) and desk.app.draft.tune == typed
}
