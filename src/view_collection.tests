// Listing the collection with Ctrl-O, to open or remove a tune.
import system { FakeDisk }
import ./desk { Desk, down, escape, file, filed, import_elsewhere, open, quit, remove }
import ./samples { entered }
import ./session_tunes { joy_in_d, joy_in_g, kesh, kesh_in_a, soldiers_joy, stranger }
import ./storage
import ./tune { Tune }

with Fs, Disk, FileInfo, FileControl = FakeDisk.new()

test "a saved tune is found by its title, opened and corrected" {
  var desk = Desk(session_tunes.all)
  expect desk.press(open).contains("Cooley's")
  expect not desk.press("KESH").contains("Cooley's")
  screen = desk.press("\r")
  expect screen.contains("Title: The Kesh") and screen.contains("None among")
  expect not desk.app.has_unfiled_work()
  _ = desk.press("G6|{file}s")
  expect storage.load("tunes.json").entries[0].tune.notes == kesh.notes + "G6|"
}

test "a search finds a tune by its own title, or by that of its family's head" {
  import_elsewhere([
    entered("Joy", joy_in_d),
    entered("Payday", joy_in_g, "N:Variant of X:1\n"),
    entered("Cooley's", stranger),
  ])
  var desk = Desk()
  expect desk.catalog(" JOY ") == ["Joy", "Payday, a variant of Joy"]
  expect desk.catalog("pay") == ["Payday, a variant of Joy"]
  expect desk.press("{open}pay\r").contains("Title: Payday")
  expect desk.press("{open}zzz").contains("No tunes.")
  expect desk.press("\r").contains("No tunes.") and desk.app.dialog == :collection(:open)
}

test "the preview starts after the opening information" {
  var desk = Desk([Tune { ..joy_in_d, notes: "R:reel\nS:Ed\nZ:me\n{joy_in_d.notes}" }])
  screen = desk.press(open)
  expect screen.contains(joy_in_d.notes) and not screen.contains("Z:me")
}

test "opening a tune asks before it discards the draft" {
  var desk = Desk([kesh])
  expect desk.press("cdef{open}\r").contains("isn't filed")
  expect desk.press("y").contains("Title: The Kesh")
}

test "she can file a variant of a tune that wasn't suggested, and it's listed under that" {
  var desk = Desk([kesh, soldiers_joy])
  _ = desk.type_tune(Tune { title: "A fragment", notes: "d8|" })
  expect desk.press("{file}o{down}\r").contains("Filed as a variant of The Kesh.")
  lines = desk.press(open).lines().map(line => Text(line))
  at = lines.find_where(line => line.contains("Soldier's Joy")) else panic("it's listed")
  expect lines[at + 1].contains("The Kesh")
  expect lines[at + 2].contains("A fragment, a variant of The Kesh")
}

test "a tune is removed only after y, and is then nobody's relative" {
  var desk = Desk([kesh])
  _ = desk.type_tune(kesh_in_a)
  expect desk.press("{open}{remove}").contains("Remove The Kesh?")
  expect desk.press(escape).contains("Collection") and filed() == ["1 The Kesh"]
  expect desk.press("{remove}y").contains("Removed The Kesh.") and filed().is_empty()
  expect desk.press(escape).contains("No other tunes")
}

test "removing the open tune leaves it as a draft that isn't filed" {
  var desk = Desk([kesh])
  _ = desk.press("{open}\r{open}{remove}y")
  _ = desk.press(escape)
  expect desk.press(quit).contains("isn't filed") and desk.app.draft.tune == kesh
}

test "of two identical tunes, the one that she picks is removed" {
  joy = entered("Joy", joy_in_d)
  import_elsewhere([joy, entered("Payday", joy_in_d, "N:Variant of X:1\n"), joy])
  (row, head, variant) =
    each((2, "Joy", "Payday, a variant of Joy"), (0, "Payday", "Joy, a variant of Payday"))
  var desk = Desk()
  _ = desk.press("{open}{down.repeat(row)}{remove}y")
  _ = desk.press(escape)
  expect desk.catalog() == [head, variant]
}

test "Ctrl-O lists another setting as a variant, under its own title" {
  var desk = Desk()
  import_elsewhere([entered("Soldier's Joy", joy_in_d), entered("SOLDIER'S JOY", joy_in_g)])
  expect desk.press(open).contains("SOLDIER'S JOY, a variant of Soldier's Joy")
}

test "an imported tune opens as it was filed, whatever characters it has" {
  odd = each("\t", "\r", "\x1b[2J", "\x00", "\u{85}", "\u{feff}")
  import_elsewhere([entered("A{odd}B", Tune { notes: "A4{odd}B4|" })])
  var desk = Desk()
  expect not desk.press(open).contains(odd) and not desk.press("\r").contains(odd)
  expect desk.app.opened is not none and not desk.app.has_unfiled_work()
}
