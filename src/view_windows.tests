// Sharing the file with other windows and imports, and carrying on if it's deleted or damaged.
import system { FakeDisk }
import ./desk {
  Desk, down, escape, expect_fresh_relatives, file, filed, import_elsewhere, new_tune, open, quit,
  remove,
}
import ./notebook { Entry, Notebook }
import ./samples { entered }
import ./session_tunes { joy_in_d, kesh, kesh_in_a, soldiers_joy }
import ./storage
import ./tune { Tune }

with Fs, Disk, FileInfo, FileControl = FakeDisk.new()

// Opens a window on an empty notebook, in which another window then files "Joy".
fn desk_left_behind() -> Desk {
  var first = Desk(), second = Desk()
  _ = first.type_tune(joy_in_d)
  expect first.press("{file}n").contains("Filed as a new tune.")
  second
}

test "typing doesn't read the file" {
  var desk = desk_left_behind()
  expect desk.press(joy_in_d.notes).contains("No other tunes")
}

test "Ctrl-S offers to file a variant of a tune that another window has filed" {
  var desk = desk_left_behind()
  _ = desk.type_tune(Tune { ..joy_in_d, title: "Second" })
  expect desk.press(file).contains("File it as a variant of Joy")
  _ = desk.press("v")
  expect filed() == ["1 Joy", "1 Second"]
}

test "after Ctrl-N, a tune that another window has filed is shown as she types it" {
  var desk = desk_left_behind()
  expect desk.press("{new_tune}{joy_in_d.notes}").contains("Joy, in D")
}

test "Ctrl-O lists a tune that another window has filed" {
  var desk = desk_left_behind()
  expect desk.press(open).contains("Joy")
}

test "Ctrl-O lists the tunes of an import, and filing keeps them" {
  var desk = Desk([joy_in_d])
  import_elsewhere([entered("Second", joy_in_d)])
  screen = desk.press(open)
  expect screen.contains("Second") and not screen.contains("a variant of")

  _ = desk.press(escape)
  _ = desk.press("A8|{file}Third{file}")
  import_elsewhere([entered("Fourth", Tune {})])
  _ = desk.press("n")
  expect filed() == ["1 Joy", "2 Second", "3 Fourth", "4 Third"]
}

test "two windows keep each other's tunes and corrections" {
  var first = Desk([kesh]), second = Desk()
  _ = first.press("{open}\rG6|")
  _ = second.press("{open}\rA6|{file}")
  expect first.press("{file}s").contains("Saved.")
  expect second.press("s").contains("changed in another window")
  expect second.press("{file}v").contains("Filed as a variant")
  expect storage.load("tunes.json").entries.map(entry => entry.tune.notes)
    == [kesh.notes + "G6|", kesh.notes + "A6|"]
}

test "a copy that another window has removed isn't mistaken for a later one" {
  var first = Desk([joy_in_d]), second = Desk()
  _ = first.press("{open}\r{file}kG6|{file}")
  _ = second.press("{open}{down}{remove}y")
  _ = second.press("\r{file}k")
  expect first.press("s").contains("changed in another window")
  expect storage.load("tunes.json").entries.map(entry => entry.tune) == [joy_in_d, joy_in_d]
}

test "she's asked before quitting, once it's known that another window removed the open tune" {
  var first = Desk([kesh]), second = Desk()
  _ = first.press("{open}\r{file}")
  _ = second.press("{open}{remove}y")
  expect first.press("s").contains("Not saved")
  expect first.press(quit).contains("isn't filed")
}

test "an open tune that another window has corrected counts as unfiled, and can't replace it" {
  var first = Desk([kesh]), second = Desk()
  _ = first.press("{open}\r")
  _ = second.press("{open}\rG6|{file}s")
  if each(true, false) {
    expect first.press(new_tune).contains("isn't filed")
  } else {
    screen = first.press(file)
    expect screen.contains("as a variant of The Kesh") and not screen.contains("in place of")
  }

  expect first.app.draft.tune == kesh
}

test "filing after the file has gone keeps the whole collection" {
  var desk = Desk([kesh])
  _ = desk.type_tune(soldiers_joy)
  _ = Fs.files.swap_remove("tunes.json")
  _ = desk.press("{file}n")
  expect filed() == ["1 The Kesh", "2 Soldier's Joy"]
}

test "a window keeps its tunes and its draft if the file is missing or isn't a notebook" {
  var desk = Desk([joy_in_d])
  _ = desk.press("GABc")
  is_missing = each(true, false)
  _ = Fs.files.swap_remove("tunes.json")
  if not is_missing { Fs.files["tunes.json"] = copy "not a notebook".bytes }
  before = copy Fs.files
  expect desk.press(open).contains("Joy") and desk.app.draft.tune.notes == "GABc"
  expect Fs.files == before
}

// Each ends in the editor, if it's followed by Esc.
table Errand | keys: Str {
  reopen     | "\x0f\r"
  correct    | "G6|\x13s"
  save       | "\x13s"
  keep_both  | "\x13k"
  file_again | "\x13n"
  remove_one | "\x0f\x04y"
}

test "in either of two windows, a draft counts as filed only while the collection has it" (
  errands: [(Bool, Errand); 8],
) {
  var desks = [Desk([kesh, kesh_in_a]), Desk()]
  for edit desk in desks { _ = desk.press("{open}\r") }
  for (is_first, errand) in errands {
    edit desk = desks[if is_first { 0 } else { 1 }]
    _ = desk.press(errand.keys)
    _ = desk.press(escape)

    entries = desk.app.library.notebook.entries
    expect desk.app.has_unfiled_work() or entries.any(entry => entry.tune == desk.app.draft.tune)
    if desk.app.opened is some(entry) { expect entries.has(entry) }
  }
}

type Damage = deleted | overwritten | denied

fn damage_file(damage: Damage) {
  match damage {
    :deleted => _ = Fs.files.swap_remove("tunes.json")
    :overwritten => Fs.files["tunes.json"] = copy "not a notebook".bytes
    :denied => Fs.denied = ["tunes.json"]
  }
}

test "Ctrl-N, Ctrl-O and Ctrl-S catch up with whatever another window did, and lose nothing" (
  errands: [Errand; 3],
  is_edited: Bool,
  damage: Damage?,
) {
  var mine = Desk([kesh, kesh_in_a]), other = Desk()
  _ = mine.press(if is_edited { "{open}\rA6|" } else { "{open}\r" })
  _ = other.press("{open}\r")
  for errand in errands {
    _ = other.press(errand.keys)
    _ = other.press(escape)
  }

  if damage is some(kind) { damage_file(kind) }
  entries = if damage is none {
    other.app.library.notebook.entries
  } else {
    mine.app.library.notebook.entries
  }

  (draft, files, changes) = (mine.app.draft.tune, copy Fs.files, Fs.changes_tried)
  key = each(new_tune, open, file)
  _ = mine.press(key)

  expect mine.app.library.notebook.entries == entries
  expect Fs.files == files and Fs.changes_tried == changes
  expect_fresh_relatives(mine.app, Notebook { entries })
  if mine.app.opened is some(entry) { expect entries.has(entry) }
  expect mine.app.draft.tune == draft
    or (key == new_tune and entries.any(entry => entry.tune == draft))
}

data Hazards { is_file_deleted: Bool, is_disk_full: Bool }

// What the window holds after each errand.
fn collections_after(errands: [(Errand, Hazards)]) -> List<List<Entry>> {
  Fs.files.clear()
  Fs.free_bytes = 1 << 20
  var desk = Desk([kesh, kesh_in_a]), collections = List<List<Entry>>()
  _ = desk.press("{open}\r")
  for (errand, hazards) in errands {
    if hazards.is_file_deleted { _ = Fs.files.swap_remove("tunes.json") }
    Fs.free_bytes = if hazards.is_disk_full { 0 } else { 1 << 20 }
    _ = desk.press(errand.keys)
    _ = desk.press(escape)
    collections.push(desk.app.library.notebook.entries)
  }

  collections
}

test "deleting the file under a window changes nothing that comes of her work" (
  errands: [(Errand, Hazards); 5],
) {
  undisturbed =
    errands.map(((errand, hazards)) => (errand, Hazards { ..hazards, is_file_deleted: false }))
  expect collections_after(errands) == collections_after(undisturbed)
}

type Chore = open_row | keep_copy | retitle | remove_row

// A filed tune, with a number that only this test knows it by.
data Tagged { tag: Int, title: Text }

// Nearly all of these tunes are identical, and they're one family, so a row is a position.
test "a correction or a removal touches just the tune that she filed, opened or picked" (
  chores: [(Bool, Chore, u8); 12],
) {
  // The notebook is as the first version wrote it.
  var model = ["Joy", "Joy", "Bob's", "Joy"].map(title => Tagged { tag: 0, title })
  for at, edit tagged in model { tagged.tag = -1 - at }
  written =
    model.map(tagged => `{"family":1,"tune":{"notes":"d8|","title":"` + tagged.title + `"}}`)
  Fs.files["tunes.json"] = concat([`{"entries":[`, written.join(","), "]}"])

  var desks = [Desk(), Desk()], opened: [Tagged?; 2] = [none, none]
  for step, (is_first, chore, pick) in chores {
    if model.is_empty() { return }
    (window, row) = (if is_first { 0 } else { 1 }, pick % model.size)
    edit desk = desks[window]
    if opened[window] is some(seen) and not model.has(seen) { opened[window] = none }
    match chore {
      :open_row => {
        if desk.press("{open}{down.repeat(row)}\r").contains("isn't filed") { _ = desk.press("y") }
        opened[window] = model[row]
      }
      :keep_copy => {
        _ = desk.press("{file}k")
        if opened[window] is some(seen) {
          model.push(Tagged { tag: step, title: seen.title })
          opened[window] = model.last()
        }
      }
      :retitle => {
        title = if desk.app.draft.tune.title == "Joy" { "Bob's" } else { "Joy" }
        desk.type_heading(Tune { title })
        _ = desk.press("{file}s")
        if opened[window] is some(seen) and model.find(seen) is some(at) {
          model[at].title = title
          opened[window] = model[at]
        }
      }
      :remove_row => {
        _ = desk.press("{open}{down.repeat(row)}{remove}y")
        _ = model.remove(row)
      }
    }

    _ = desk.press(escape)
    expect filed() == model.map(tagged => "1 {tagged.title}")
  }
}
