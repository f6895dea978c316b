// The screen and its keys.
import system { FakeDisk }
import ./desk {
  Desk, back_tab, clear_field, down, escape, expect_fresh_relatives, file, filed, import_elsewhere,
  new_tune, open, quit, remove, rub_out, up,
}
import ./draft { Draft }
import ./notebook { Change, Entry, Notebook }
import ./samples { entered }
import ./session_tunes { joy_altered, joy_in_d, kesh, kesh_in_a, soldiers_joy }
import ./storage
import ./tune { Tune }

with Fs, Disk, FileInfo, FileControl = FakeDisk.new()

test "a relative that she has chosen stays selected as she types" {
  var desk = Desk([kesh, kesh_in_a])
  expect desk.type_tune(kesh).contains("The Kesh, in G")
  expect desk.press("\t{down}").contains("Mary's Jig, in A")
  expect desk.press("{back_tab}G3 GAB|").contains("Mary's Jig, in A")
}

test "filing after the file has gone keeps the whole collection" {
  var desk = Desk([kesh])
  _ = desk.type_tune(soldiers_joy)
  _ = Fs.files.swap_remove("tunes.json")
  _ = desk.press("{file}n")
  expect filed() == ["1 The Kesh", "2 Soldier's Joy"]
}

test "a copy that another window has removed isn't mistaken for a later one" {
  var first = Desk([joy_in_d]), second = Desk()
  _ = first.press("{open}\r{file}kG6|{file}")
  _ = second.press("{open}{down}{remove}y")
  _ = second.press("\r{file}k")
  expect first.press("s").contains("changed in another window")
  expect storage.load("tunes.json").entries.map(entry => entry.tune) == [joy_in_d, joy_in_d]
}

test "two windows keep each other's tunes and corrections" {
  var first = Desk([kesh]), second = Desk()
  _ = first.press("{open}\rG6|")
  _ = second.press("{open}\rA6|{file}")
  expect first.press("{file}s").contains("Saved.")
  expect second.press("s").contains("changed in another window")
  expect second.press("{file}v").contains("Filed as a variant")
  expect storage.load("tunes.json").entries.map(entry => entry.tune.notes)
    == [kesh.notes + "G6|", kesh.notes + "A6|"]
}

test "she's asked before quitting, once it's known that another window removed the open tune" {
  var first = Desk([kesh]), second = Desk()
  _ = first.press("{open}\r{file}")
  _ = second.press("{open}{remove}y")
  expect first.press("s").contains("Not saved")
  expect first.press(quit).contains("isn't filed")
}

test "an open tune that another window has corrected counts as unfiled, and can't replace it" {
  var first = Desk([kesh]), second = Desk()
  _ = first.press("{open}\r")
  _ = second.press("{open}\rG6|{file}s")
  if each(true, false) {
    expect first.press(new_tune).contains("isn't filed")
  } else {
    screen = first.press(file)
    expect screen.contains("as a variant of The Kesh") and not screen.contains("in place of")
  }

  expect first.app.draft.tune == kesh
}

test "the relative that she has chosen is the one that's offered, whatever another window did" {
  var first = Desk([soldiers_joy, kesh, kesh_in_a]), second = Desk()
  _ = first.type_tune(kesh)
  expect first.press("\t{down}").contains("Mary's Jig, in A")
  _ = second.press(each("", "{open}soldier{remove}y", "{open}kesh\r{file}k"))
  expect first.press(file).contains("File it as a variant of Mary's Jig")
}

const altered = Tune { ..joy_altered, title: "Altered" }
const three_bars = Tune { title: "Mine", notes: "FG|AFDF AFDF|A2d2 d2cB|AFDF AFDF|" }

// She has typed three bars that "Altered" and "Joy" share, and has chosen the second of those.
fn desk_with_joy_chosen() -> Desk {
  var desk = Desk([altered, joy_in_d])
  expect desk.type_tune(three_bars).contains("Altered, in D")
  expect desk.press("\t{down}{back_tab}").contains("Joy, in D")
  desk
}

test "her choice outlasts a rise to the top, an import, and another window's correction" {
  var desk = desk_with_joy_chosen(), other = Desk()
  match each("typing", "import", "correction") {
    "typing" => _ = desk.press("G2E2 E2{rub_out.repeat(7)}")
    "import" => {
      _ = desk.press("G2E2 E2FG|AFDF AFDF|")
      import_elsewhere([entered("Other", desk.app.draft.tune)])
    }
    else => expect other.press("{open}joy\r % from Bob{file}s").contains("Saved.")
  }

  expect desk.press("{file}v").contains("Filed as a variant of Joy.") and filed().last() == "2 Mine"
}

test "if another window removes the one that she chose, the closest is offered" {
  var desk = desk_with_joy_chosen(), other = Desk()
  _ = other.press("{open}joy{remove}y")
  expect desk.press(file).contains("File it as a variant of Altered")
}

test "a tune that's filed after her choice was removed isn't taken for one of its family" {
  var desk = desk_with_joy_chosen(), other = Desk()
  _ = other.press("{open}joy{remove}y")
  import_elsewhere([entered("Other", joy_in_d)])
  expect desk.press(file).contains("File it as a variant of Altered")
}

test "an arrow or a click in the list chooses a relative, even the one that was selected" {
  var desk = Desk([altered, joy_in_d])
  _ = desk.type_tune(three_bars)
  click = "\x1b[<0;4;13M\x1b[<0;4;13m"
  (keys, selected) = each(("\t", "Joy"), ("\t{up}", "Altered"), (click, "Altered"))
  _ = desk.press("{keys}{back_tab}")
  expect desk.press("G2E2 E2").contains("{selected}, in D") and desk.listed()[0] == joy_in_d
}

test "typing doesn't read the file" {
  var desk = desk_left_behind()
  expect desk.press(joy_in_d.notes).contains("No other tunes")
}

// Opens a window on an empty notebook, in which another window then files "Joy".
fn desk_left_behind() -> Desk {
  var first = Desk(), second = Desk()
  _ = first.type_tune(joy_in_d)
  expect first.press("{file}n").contains("Filed as a new tune.")
  second
}

test "Ctrl-S offers to file a variant of a tune that another window has filed" {
  var desk = desk_left_behind()
  _ = desk.type_tune(Tune { ..joy_in_d, title: "Second" })
  expect desk.press(file).contains("File it as a variant of Joy")
  _ = desk.press("v")
  expect filed() == ["1 Joy", "1 Second"]
}

test "after Ctrl-N, a tune that another window has filed is shown as she types it" {
  var desk = desk_left_behind()
  expect desk.press("{new_tune}{joy_in_d.notes}").contains("Joy, in D")
}

test "Ctrl-O lists a tune that another window has filed" {
  var desk = desk_left_behind()
  expect desk.press(open).contains("Joy")
}

test "Ctrl-O lists the tunes of an import, and filing keeps them" {
  var desk = Desk([joy_in_d])
  import_elsewhere([entered("Second", joy_in_d)])
  screen = desk.press(open)
  expect screen.contains("Second") and not screen.contains("a variant of")

  _ = desk.press(escape)
  _ = desk.press("A8|{file}Third{file}")
  import_elsewhere([entered("Fourth", Tune {})])
  _ = desk.press("n")
  expect filed() == ["1 Joy", "2 Second", "3 Fourth", "4 Third"]
}

test "a window keeps its tunes and its draft if the file is missing or isn't a notebook" {
  var desk = Desk([joy_in_d])
  _ = desk.press("GABc")
  is_missing = each(true, false)
  _ = Fs.files.swap_remove("tunes.json")
  if not is_missing { Fs.files["tunes.json"] = copy "not a notebook".bytes }
  before = copy Fs.files
  expect desk.press(open).contains("Joy") and desk.app.draft.tune.notes == "GABc"
  expect Fs.files == before
}

test "F1 explains the notation" {
  var desk = Desk()
  expect desk.press("\x1bOP").contains("A triplet.")
  expect not desk.press(escape).contains("A triplet.")
}

test "all of the help fits on a small screen" {
  var desk = Desk()
  screen = desk.press("\x1bOP")
  expect ["Two octaves", "!trill!", "Chord names", "R:reel", "are mistakes.", "Esc goes back."].all(
    words => screen.contains(words)
  )
}

table Action | keys: Str {
  phrase     | "G3 GAB|A3 ABd|edd gdd|edB dBA|"
  note       | "d"
  bar_line   | "|"
  new_line   | "\r"
  rub_out    | "\x7f"
  clear      | "\x15"
  go_left    | "\x1b[D"
  go_down    | "\x1b[B"
  next       | "\t"
  previous   | "\x1b[Z"
  back       | "\x1b"
  file_new   | "\x13n"
  file_same  | "\x13s"
  file_like  | "\x13v"
  file_other | "\x13o"
  start_new  | "\x0ey\x7f"
  browse     | "\x0f"
  open_first | "\x0f\r"
  remove_one | "\x0f\x04y"
  move_to_a  | "\x14A\r"
}

test "whatever she does, what's shown is up to date" (actions: List<Action>, size: (u8, u8)) {
  var desk = Desk([kesh, kesh_in_a])
  desk.type_heading(kesh)
  desk.session.resize((size.0 / 2, size.1 / 4))
  for action in actions.first_items(30) {
    _ = desk.press(action.keys)
    saved = storage.load("tunes.json")
    expect desk.app.library.entries == saved.entries

    draft = desk.app.draft
    expect draft.tune == Tune {
      title: draft.title,
      key: draft.key,
      meter: draft.meter,
      unit: draft.unit,
      notes: draft.editor.text(),
    }

    expect draft.outcome == Draft.new(draft.tune).outcome
    expect_fresh_relatives(desk.app, saved)
  }
}

// Each ends in the editor, if it's followed by Esc.
table Errand | keys: Str {
  reopen     | "\x0f\r"
  correct    | "G6|\x13s"
  save       | "\x13s"
  keep_both  | "\x13k"
  file_again | "\x13n"
  remove_one | "\x0f\x04y"
}

test "in either of two windows, a draft counts as filed only while the collection has it" (
  errands: [(Bool, Errand); 8],
) {
  var desks = [Desk([kesh, kesh_in_a]), Desk()]
  for edit desk in desks { _ = desk.press("{open}\r") }
  for (is_first, errand) in errands {
    edit desk = desks[if is_first { 0 } else { 1 }]
    _ = desk.press(errand.keys)
    _ = desk.press(escape)

    entries = desk.app.library.entries
    expect desk.app.has_unfiled_work() or entries.any(entry => entry.tune == desk.app.draft.tune)
    if desk.app.opened is some(entry) { expect entries.has(entry) }
  }
}

type Damage = deleted | overwritten | denied

fn damage_file(damage: Damage) {
  match damage {
    :deleted => _ = Fs.files.swap_remove("tunes.json")
    :overwritten => Fs.files["tunes.json"] = copy "not a notebook".bytes
    :denied => Fs.denied = ["tunes.json"]
  }
}

test "Ctrl-N, Ctrl-O and Ctrl-S catch up with whatever another window did, and lose nothing" (
  errands: [Errand; 3],
  is_edited: Bool,
  damage: Damage?,
) {
  var mine = Desk([kesh, kesh_in_a]), other = Desk()
  _ = mine.press(if is_edited { "{open}\rA6|" } else { "{open}\r" })
  _ = other.press("{open}\r")
  for errand in errands {
    _ = other.press(errand.keys)
    _ = other.press(escape)
  }

  if damage is some(kind) { damage_file(kind) }
  entries = if damage is none { other.app.library.entries } else { mine.app.library.entries }
  (draft, files, changes) = (mine.app.draft.tune, copy Fs.files, Fs.changes_tried)
  key = each(new_tune, open, file)
  _ = mine.press(key)

  expect mine.app.library.entries == entries
  expect Fs.files == files and Fs.changes_tried == changes
  expect_fresh_relatives(mine.app, Notebook { entries })
  if mine.app.opened is some(entry) { expect entries.has(entry) }
  expect mine.app.draft.tune == draft
    or (key == new_tune and entries.any(entry => entry.tune == draft))
}

data Hazards { is_file_deleted: Bool, is_disk_full: Bool }

// What the window holds after each errand.
fn collections_after(errands: [(Errand, Hazards)]) -> List<List<Entry>> {
  Fs.files.clear()
  Fs.free_bytes = 1 << 20
  var desk = Desk([kesh, kesh_in_a]), collections = List<List<Entry>>()
  _ = desk.press("{open}\r")
  for (errand, hazards) in errands {
    if hazards.is_file_deleted { _ = Fs.files.swap_remove("tunes.json") }
    Fs.free_bytes = if hazards.is_disk_full { 0 } else { 1 << 20 }
    _ = desk.press(errand.keys)
    _ = desk.press(escape)
    collections.push(desk.app.library.entries)
  }

  collections
}

test "deleting the file under a window changes nothing that comes of her work" (
  errands: [(Errand, Hazards); 5],
) {
  undisturbed =
    errands.map(((errand, hazards)) => (errand, Hazards { ..hazards, is_file_deleted: false }))
  expect collections_after(errands) == collections_after(undisturbed)
}

type Chore = open_row | keep_copy | retitle | remove_row

// A filed tune, with a number that only this test knows it by.
data Tagged { tag: Int, title: Text }

// Nearly all of these tunes are identical, and they're one family, so a row is a position.
test "a correction or a removal touches just the tune that she filed, opened or picked" (
  chores: [(Bool, Chore, u8); 12],
) {
  // The notebook is as the first version wrote it.
  var model = ["Joy", "Joy", "Bob's", "Joy"].map(title => Tagged { tag: 0, title })
  for at, edit tagged in model { tagged.tag = -1 - at }
  written =
    model.map(tagged => `{"family":1,"tune":{"notes":"d8|","title":"` + tagged.title + `"}}`)
  Fs.files["tunes.json"] = concat([`{"entries":[`, written.join(","), "]}"])

  var desks = [Desk(), Desk()], opened: [Tagged?; 2] = [none, none]
  for step, (is_first, chore, pick) in chores {
    if model.is_empty() { return }
    (window, row) = (if is_first { 0 } else { 1 }, pick % model.size)
    edit desk = desks[window]
    if opened[window] is some(seen) and not model.has(seen) { opened[window] = none }
    match chore {
      :open_row => {
        if desk.press("{open}{down.repeat(row)}\r").contains("isn't filed") { _ = desk.press("y") }
        opened[window] = model[row]
      }
      :keep_copy => {
        _ = desk.press("{file}k")
        if opened[window] is some(seen) {
          model.push(Tagged { tag: step, title: seen.title })
          opened[window] = model.last()
        }
      }
      :retitle => {
        title = if desk.app.draft.tune.title == "Joy" { "Bob's" } else { "Joy" }
        desk.type_heading(Tune { title })
        _ = desk.press("{file}s")
        if opened[window] is some(seen) and model.find(seen) is some(at) {
          model[at].title = title
          opened[window] = model[at]
        }
      }
      :remove_row => {
        _ = desk.press("{open}{down.repeat(row)}{remove}y")
        _ = model.remove(row)
      }
    }

    _ = desk.press(escape)
    expect filed() == model.map(tagged => "1 {tagged.title}")
  }
}

// The keys have spaces between them. The last four are done by another window, to a row of the
// file.
table Happening  | keys: Str {
  choose_next    | "\t \x1b[B \x1b[Z"
  choose_earlier | "\t \x1b[A \x1b[Z"
  pass_by        | "\t \x1b[Z"
  end_as_joy     | "G 2 E 2 E 2 F G |"
  end_as_altered | "F 2 D 2 D 2 F G |"
  delete_a_bar   | "\x7f \x7f \x7f \x7f \x7f \x7f \x7f \x7f \x7f"
  catch_up       | "\x0f \x1b"
  file_it        | "\x13 n"
  move_it        | "\x14 D \x1b[A"
  remove_here    | "\x0f \x04 y \x1b"
  start_again    | ""
  corrected      | ""
  removed        | ""
  added          | ""
  varied         | ""
}

// A title here is a name for the family, a space, and a name for the tune.
fn family_name(filed: Tune) -> Str { filed.title.cut(' ').0 }

fn change_elsewhere(happening: Happening, pick: Int, name: Str) {
  entries = storage.load("tunes.json").entries
  if entries.is_empty() { return }
  entry = entries[pick % entries.size]
  notes = [joy_in_d.notes, joy_altered.notes, three_bars.notes][pick % 3]
  changed = Tune { title: "{family_name(entry.tune)} {name}", notes }
  change: Change = match happening {
    :corrected => :revise(entry, changed)
    :removed => :remove(entry)
    :added => :add(Tune { title: "{name} {name}", notes })
    :varied => :add_variant(changed, entry)
    else => return
  }

  _ = storage.save("tunes.json", change, Notebook {})
}

// Her choice stays while it's listed. If it's been changed or removed, the closest listed tune of
// its family takes its place.
fn Desk.surviving(self, chosen: Tune) -> Tune? {
  if @listed().has(chosen) { return chosen }
  if @app.library.entries.any(entry => entry.tune == chosen) { return none }
  @listed().filter(other => family_name(other) == family_name(chosen)).first()
}

test "whatever happens, the selected relative is her choice, or else the closest" (
  happenings: [(Happening, u8); 12],
) {
  var desk = Desk([Tune { ..joy_altered, title: "a a" }, Tune { ..joy_in_d, title: "b b" }])
  change_elsewhere(:varied, each(1, 3), "c")
  _ = desk.press("{new_tune}{three_bars.notes}\t{down}{back_tab}")
  var chosen: Tune? = desk.listed()[1]
  for step, (happening, pick) in happenings {
    change_elsewhere(happening, pick, "{step}")
    if happening is :file_it {
      _ = desk.press("{back_tab.repeat(4)}{clear_field}{step} mine\r")
    }

    if happening is :start_again {
      if desk.press(new_tune).contains("isn't filed") { _ = desk.press("y") }
      _ = desk.press(three_bars.notes)
      chosen = none
    }

    // With nothing listed, these keys might go elsewhere.
    if desk.listed().is_empty() and happening is not :catch_up { continue }
    for key in happening.keys.split(' ') {
      if desk.session.focused_name() == "relatives" and (key == up or key == down) {
        row = desk.app.selected + if key == up { -1 } else { 1 }
        chosen = desk.listed()[row.clamp(0, desk.listed().size - 1)]
      }

      _ = desk.press(key)
      chosen = if chosen is some(last) { desk.surviving(last) } else { none }
      expect desk.app.shown?.entry.tune == (chosen else desk.listed().first())
    }
  }
}
