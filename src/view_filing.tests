// Filing the draft with Ctrl-S, and leaving one that isn't filed.
import system { FakeDisk }
import ./desk { Desk, escape, file, filed, new_tune, open, quit, remove, transpose }
import ./session_tunes { joy_in_d, kesh, kesh_in_a }
import ./storage
import ./tune { Tune }

with Fs, Disk, FileInfo, FileControl = FakeDisk.new()

test "a tune that's filed is the next one's relative, but not its own" {
  var desk = Desk()
  _ = desk.type_tune(kesh)
  screen = desk.press("{file}n")
  expect screen.contains("Filed as a new tune.") and screen.contains("No other tunes")

  _ = desk.press(new_tune)
  _ = desk.type_tune(kesh_in_a)
  expect desk.press(file).contains("File it as a variant of The Kesh")
  expect desk.press("v").contains("Filed as a variant of The Kesh.")
  expect filed() == ["1 The Kesh", "1 Mary's Jig"]
  expect storage.load("tunes.json").entries[1].tune == kesh_in_a
}

test "a tune with relatives can still be filed as new" {
  var desk = Desk([kesh])
  _ = desk.type_tune(kesh_in_a)
  _ = desk.press("{file}n")
  expect filed() == ["1 The Kesh", "2 Mary's Jig"]
}

test "filing needs notes and a title, and only warns of mistakes" {
  var desk = Desk()
  expect desk.press(file).contains("no notes to file")
  expect desk.press("d8|d7|d8|d{file}").contains("Give the tune a title")
  screen = desk.press("Crooked{file}")
  expect screen.contains("It still has 1 mistake.") and screen.contains("Its last bar is short")
  expect not desk.press(escape).contains("File it") and filed().is_empty()
  _ = desk.press("{file}n")
  expect filed() == ["1 Crooked"]
}

test "a correction replaces the tune, or is kept beside it" {
  var desk = Desk()
  _ = desk.type_tune(kesh)
  _ = desk.press("{file}nG6|{file}s")
  expect storage.load("tunes.json").entries.map(entry => entry.tune.notes) == [kesh.notes + "G6|"]
  _ = desk.press("A6|{file}k")
  expect filed() == ["1 The Kesh", "1 The Kesh"]
}

test "correcting a copy leaves the original at the head of its family" {
  var desk = Desk([joy_in_d])
  _ = desk.press("{open}\r{file}k")
  desk.type_heading(Tune { ..joy_in_d, title: "Joy (Bob's)" })
  _ = desk.press("{file}s")
  expect desk.catalog() == ["Joy", "Joy (Bob's), a variant of Joy"]
}

test "a tune that can't be saved stays in the editor" {
  var desk = Desk()
  _ = desk.type_tune(kesh)
  Fs.free_bytes = 0
  expect desk.press("{file}n").contains("Not saved")
  Fs.free_bytes = 1 << 20
  _ = desk.press("{file}n")
  expect filed() == ["1 The Kesh"]
}

test "she's asked before a tune that isn't filed is discarded" {
  var desk = Desk()
  key = each(new_tune, quit)
  expect desk.press("GABc{key}").contains("isn't filed")
  expect desk.press(escape).contains("GABc") and not desk.session.has_quit()
  _ = desk.press("{key}y")
  expect if key == quit { desk.session.has_quit() } else { desk.app.draft.tune.notes.is_empty() }
}

test "typing the next tune straight after Ctrl-N doesn't discard one that isn't filed" {
  var desk = Desk()
  _ = desk.press("GABc dBGB|{new_tune}FG|AFDF AFDF|A2d2 d2cB|")
  expect desk.app.draft.tune.notes == "GABc dBGB|"
}

test "no key of the notation answers a question in a way that loses anything" {
  var desk = Desk([kesh, kesh_in_a])
  _ = desk.press("{open}kesh\rG6|")
  (draft, saved) = (desk.app.draft.tune, storage.load("tunes.json").entries)
  _ = desk.press(each(file, new_tune, quit, transpose, "{open}\r", "{open}{remove}"))
  _ = desk.press("{each(`CDEFGABcdefgabz0123456789/,'^_=|:[](){}<>-~.uv% "!TH\`.char_list())}")
  expect desk.app.draft.tune == draft and not desk.session.has_quit()
  expect storage.load("tunes.json").entries.first_items(2) == saved
}

test "once it's filed, she isn't asked" {
  var desk = Desk()
  _ = desk.type_tune(kesh)
  _ = desk.press("{file}n{quit}")
  expect desk.session.has_quit()
}

test "the next tune starts with the same key, meter and unit" {
  var desk = Desk([Tune { title: "Slow", key: "Ador", meter: "6/8", unit: "1/16", notes: "c6d6|" }])
  _ = desk.press("{open}\r{new_tune}")
  expect desk.app.draft.tune == Tune { key: "Ador", meter: "6/8", unit: "1/16" }
  expect desk.press("A6B6|").contains("Bar 1 has 12 of 12 sixteenths.")
}
