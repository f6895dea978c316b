// The relative that she chose stays selected, and is the one that Ctrl-S offers.
import system { FakeDisk }
import ./desk {
  Desk, back_tab, clear_field, down, escape, file, filed, import_elsewhere, new_tune, open, remove,
  rub_out, transpose, up,
}
import ./notebook { Change, Notebook }
import ./samples { entered }
import ./session_tunes { joy_altered, joy_in_d, kesh, kesh_in_a, soldiers_joy }
import ./storage
import ./tune { Tune }

with Fs, Disk, FileInfo, FileControl = FakeDisk.new()

test "a relative that she has chosen stays selected as she types" {
  var desk = Desk([kesh, kesh_in_a])
  expect desk.type_tune(kesh).contains("The Kesh, in G")
  expect desk.press("\t{down}").contains("Mary's Jig, in A")
  expect desk.press("{back_tab}G3 GAB|").contains("Mary's Jig, in A")
}

test "the relative that she has chosen is the one that's offered, whatever another window did" {
  var first = Desk([soldiers_joy, kesh, kesh_in_a]), second = Desk()
  _ = first.type_tune(kesh)
  expect first.press("\t{down}").contains("Mary's Jig, in A")
  _ = second.press(each("", "{open}soldier{remove}y", "{open}kesh\r{file}k"))
  expect first.press(file).contains("File it as a variant of Mary's Jig")
}

const altered = Tune { ..joy_altered, title: "Altered" }
const three_bars = Tune { title: "Mine", notes: "FG|AFDF AFDF|A2d2 d2cB|AFDF AFDF|" }

// She has typed three bars that "Altered" and "Joy" share, and has chosen the second of those.
fn desk_with_joy_chosen() -> Desk {
  var desk = Desk([altered, joy_in_d])
  expect desk.type_tune(three_bars).contains("Altered, in D")
  expect desk.press("\t{down}{back_tab}").contains("Joy, in D")
  desk
}

test "her choice outlasts a rise to the top, an import, and another window's correction" {
  var desk = desk_with_joy_chosen(), other = Desk()
  match each("typing", "import", "correction") {
    "typing" => _ = desk.press("G2E2 E2{rub_out.repeat(7)}")
    "import" => {
      _ = desk.press("G2E2 E2FG|AFDF AFDF|")
      import_elsewhere([entered("Other", desk.app.draft.tune)])
    }
    else => expect other.press("{open}joy\r % from Bob{file}s").contains("Saved.")
  }

  expect desk.press("{file}v").contains("Filed as a variant of Joy.") and filed().last() == "2 Mine"
}

test "if another window removes the one that she chose, the closest is offered" {
  var desk = desk_with_joy_chosen(), other = Desk()
  _ = other.press("{open}joy{remove}y")
  expect desk.press(file).contains("File it as a variant of Altered")
}

test "a tune that's filed after her choice was removed isn't taken for one of its family" {
  var desk = desk_with_joy_chosen(), other = Desk()
  _ = other.press("{open}joy{remove}y")
  import_elsewhere([entered("Other", joy_in_d)])
  expect desk.press(file).contains("File it as a variant of Altered")
}

test "a key that can't be read ends her choice, even if she mends it" {
  var desk = desk_with_joy_chosen()
  expect desk.press(file).contains("File it as a variant of Joy")
  _ = desk.press(escape)
  _ = desk.press("{back_tab.repeat(3)}{clear_field}H")
  expect desk.press("{clear_field}D{file}").contains("File it as a variant of Altered")
}

test "an arrow or a click in the list chooses a relative, even the one that was selected" {
  var desk = Desk([altered, joy_in_d])
  _ = desk.type_tune(three_bars)
  click = "\x1b[<0;4;13M\x1b[<0;4;13m"
  (keys, selected) = each(("\t", "Joy"), ("\t{up}", "Altered"), (click, "Altered"))
  _ = desk.press("{keys}{back_tab}")
  expect desk.press("G2E2 E2").contains("{selected}, in D") and desk.listed()[0] == joy_in_d
}

// What she does in this window. The keys have spaces between them.
table Move       | keys: Str {
  choose_next    | "\t {down} {back_tab}"
  choose_earlier | "\t {up} {back_tab}"
  pass_by        | "\t {back_tab}"
  end_as_joy     | "G 2 E 2 E 2 F G |"
  end_as_altered | "F 2 D 2 D 2 F G |"
  delete_a_bar   | "\x7f \x7f \x7f \x7f \x7f \x7f \x7f \x7f \x7f"
  catch_up       | "{open} {escape}"
  file_it        | "{file} n"
  move_it        | "{transpose} D {up}"
  remove_here    | "{open} {remove} y {escape}"
  start_again    | new_tune
}

// What another window does to a row of the file.
type RowChange = corrected | removed | added | varied

type Happening = here(Move) | elsewhere(RowChange, pick: u8)

// A title here is a name for the family, a space, and a name for the tune.
fn family_name(filed: Tune) -> Str { filed.title.cut(' ').0 }

fn change_elsewhere(row_change: RowChange, pick: Int, name: Str) {
  entries = storage.load("tunes.json").entries
  if entries.is_empty() { return }
  entry = entries[pick % entries.size]
  notes = [joy_in_d.notes, joy_altered.notes, three_bars.notes][pick % 3]
  changed = Tune { title: "{family_name(entry.tune)} {name}", notes }
  change: Change = match row_change {
    :corrected => :revise(entry, changed)
    :removed => :remove(entry)
    :added => :add(Tune { title: "{name} {name}", notes })
    :varied => :add_variant(changed, entry)
  }

  _ = storage.save("tunes.json", change, Notebook {})
}

// Her choice stays while it's listed. If it's been changed or removed, the closest listed tune of
// its family takes its place.
fn Desk.surviving(self, chosen: Tune) -> Tune? {
  if @listed().has(chosen) { return chosen }
  if @app.library.notebook.entries.any(entry => entry.tune == chosen) { return none }
  @listed().filter(other => family_name(other) == family_name(chosen)).first()
}

// Presses the keys, and checks what's selected then. Returns what's left of her choice.
fn Desk.press_and_check(edit self, keys: Str, chosen: Tune?) -> Tune? {
  var latest = chosen
  if @session.focused_name() == "relatives" and (keys == up or keys == down) {
    row = @app.selected + if keys == up { -1 } else { 1 }
    latest = @listed()[row.clamp(0, @listed().size - 1)]
  }

  _ = @press(keys)
  surviving = if latest is some(last) { @surviving(last) } else { none }
  expect @app.shown?.entry.tune == (surviving else @listed().first())
  surviving
}

test "whatever happens, the selected relative is her choice, or else the closest" (
  happenings: [Happening; 18],
) {
  set_time_limit(120s)
  var desk = Desk([Tune { ..joy_altered, title: "a a" }, Tune { ..joy_in_d, title: "b b" }])
  change_elsewhere(:varied, each(1, 3), "c")
  _ = desk.press("{new_tune}{three_bars.notes}\t{down}{back_tab}")
  var chosen: Tune? = desk.listed()[1]
  for step, happening in happenings {
    match happening {
      :elsewhere(row_change, pick) => {
        change_elsewhere(row_change, pick, "{step}")
        chosen = desk.press_and_check("", chosen)
      }
      :here(:start_again) => {
        if desk.press(Move.start_again.keys).contains("isn't filed") { _ = desk.press("y") }
        chosen = desk.press_and_check(three_bars.notes, none)
      }
      :here(move) => {
        if move is :file_it {
          _ = desk.press("{back_tab.repeat(4)}{clear_field}{step} mine\r")
        }

        // With nothing listed, these keys might go elsewhere.
        if desk.listed().is_empty() and move is not :catch_up { continue }
        for key in move.keys.split(' ') { chosen = desk.press_and_check(key, chosen) }
      }
    }
  }
}
