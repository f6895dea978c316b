// Checks the families of an import against a slow model of the rules, on generated books.
import ./book_reader { Item }
import ./book_writer
import ./importing { Outcome }
import ./library { Library }
import ./notebook { Entry, Notebook }
import ./pitch { Key }
import ./samples { heads }
import ./session_tunes { joy_altered, joy_in_d, kesh, kesh_in_a, soldiers_joy }
import ./transposing
import ./tune { Tune }

table Title | text: Str {
  joy       | "Joy"
  loud_joy  | " JOY "
  payday    | "Payday"
  untitled  | "Untitled"
}

// The first three are relatives, some closer than others, and so are the last two.
const melodies: List<Tune> = [joy_in_d, joy_altered, soldiers_joy, kesh, kesh_in_a]

// `link` is a filed tune's family. In a book, one that's low enough names an earlier tune.
data Drawn { title: Title, melody: u8, link: u8, has_key: Bool? }

fn Drawn.tune(self) -> Tune {
  Tune { ..melodies[@melody % melodies.size], title: @title.text }
}

fn drawn_notebook(drawn: [Drawn]) -> Notebook {
  Notebook {
    entries: drawn.first_items(6)
      .map(filed => Entry { family: filed.link % 4, tune: filed.tune() }),
  }
}

fn drawn_items(drawn: [Drawn]) -> List<Item> {
  List.filled_by(min(drawn.size, 8), at => Item {
    tune: drawn[at].tune(),
    has_key: drawn[at].has_key != false,
    variant_of: if drawn[at].link % 16 < at { some(Size(drawn[at].link % 16)) } else { none },
  })
}

// Asks the editor for the tune's relatives, and takes the first with its title.
fn closest_namesake(entries: [Entry], setting: Tune) -> Entry? {
  title = setting.title.trim().lower_ascii()
  if title == "untitled" { return none }
  Library.new(Notebook { entries })
    .relatives(setting.read().intervals)
    .map(relative => entries[relative.index])
    .first_where(entry => entry.tune.title.trim().lower_ascii() == title)
}

// It gives no ids.
data Model { entries: List<Entry>, outcomes: List<Outcome> = [] }

fn modeled(before: Notebook, items: [Item]) -> Model {
  var model = Model { entries: before.entries }, families = List<Int>()
  for at, item in items {
    named = item.variant_of.map(earlier => families[earlier])
    filed = before.entries.first_where(
      entry => Tune { ..entry.tune, title: entry.tune.title.trim() }
        == Tune { ..item.tune, title: item.tune.title.trim() }
    )
    (outcome, family) = if not item.has_key {
      (Outcome.no_key, named)
    } else if filed is some(same) {
      (Outcome.already_filed, some(same.family))
    } else if named is none and closest_namesake(model.entries, item.tune) is some(closest) {
      (Outcome.another_setting, some(closest.family))
    } else {
      (Outcome.added, named)
    }

    families.push(family else (100 + at))
    model.outcomes.push(outcome)
    if outcome is :added | :another_setting {
      model.entries.push(Entry { family: families[at], tune: item.tune })
    }
  }

  model
}

test "an import makes the families that the model does" (had: List<Drawn>, drawn: List<Drawn>) {
  planned = importing.plan(drawn_notebook(had), drawn_items(drawn))
  model = modeled(drawn_notebook(had), drawn_items(drawn))
  expect planned.outcomes == model.outcomes
    and heads(planned.notebook.entries) == heads(model.entries)
}

test "the keys of the settings don't change their families" (
  had: List<Drawn>,
  drawn: List<Drawn>,
  keys: [Key; 8],
) {
  // With a comment, no tune is already filed in one key and new in another.
  var items = drawn_items(drawn)
  for edit item in items { item.tune.notes += " % from a book" }
  planned = importing.plan(drawn_notebook(had), items)

  for at, edit item in items { item.tune = transposing.moved(item.tune, keys[at], :nearest) }
  moved = importing.plan(drawn_notebook(had), items)
  expect moved.outcomes == planned.outcomes
    and heads(moved.notebook.entries) == heads(planned.notebook.entries)
}

fn in_catalog_order(notebook: Notebook) -> List<Entry> {
  Library.new(notebook).catalog.map(listed => notebook.entries[listed.index])
}

test "an export's families come back, however their settings were filed" (had: List<Drawn>) {
  filed = drawn_notebook(had)
  back = importing.plan(Notebook {}, book_reader.read(book_writer.write(Library.new(filed))))
  expect heads(back.notebook.entries) == heads(in_catalog_order(filed))
}
