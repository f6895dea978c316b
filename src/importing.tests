import ./samples { notebook_of }
import ./session_tunes { cooleys, kesh, kesh_in_a, soldiers_joy }

fn outcomes(had: Tune, imported: Tune) -> List<Outcome> {
  plan(notebook_of([had]), [Item { tune: imported, has_key: true }]).outcomes
}

test "blank lines and spaces at the ends of lines don't make a tune new" {
  untidy = Tune {
    ..kesh,
    title: "The Kesh ",
    key: " G",
    notes: "\n" + kesh.notes.replace("\n", " \t\r\n \n") + " \n",
  }

  expect outcomes(kesh, untidy) == [:already_filed] and outcomes(untidy, kesh) == [:already_filed]
}

test "any other difference does" {
  same_melody = each(
    Tune { ..kesh, title: "the Kesh" },
    Tune { ..kesh, key: "Gmaj" },
    Tune { ..kesh, notes: kesh.notes.replace("\n", "") },
    Tune { ..kesh, notes: " {kesh.notes}" },
  )
  expect outcomes(kesh, same_melody) == [:another_setting]

  other_beats = each(Tune { ..kesh, meter: "3/4" }, Tune { ..kesh, unit: "1/4" })
  expect outcomes(kesh, other_beats) == [:added]
}

// The titles in each family, after a book is imported into a notebook that has "A" and "B".
fn families_after(tunes: [(Str, Str)]) -> List<Text> {
  before = notebook_of([Tune { title: "A" }, Tune { title: "B" }])
  text = tunes.map(((title, header)) => "X:{title[0] - 'A' + 1}\nT:{title}\n{header}\n").join("")
  plan(before, book_reader.read(text)).notebook.entries
    .group_by(entry => entry.family)
    .values()
    .map(family => family.map(entry => entry.tune.title).join(""))
}

test "each tune with no notes starts a family, even if the book has it twice" {
  expect families_after([("C", "K:D"), ("D", "K:D"), ("C", "K:D")]) == ["A", "B", "C", "D", "C"]
}

test "a variant joins the family of the tune that it names, even through another variant" {
  expect families_after([
    ("C", "K:D"),
    ("D", "N:Variant of X:3\nK:D"),
    ("E", "K:D"),
    ("F", "N:Variant of X:4\nK:D"),
  ]) == ["A", "B", "CDF", "E"]
}

test "a tune that's already filed stays in its family, and its variants join that" {
  expect families_after([
    ("C", "K:D"),
    ("B", "N:Variant of X:3\nK:D"),
    ("D", "N:Variant of X:2\nK:D"),
  ]) == ["A", "BD", "C"]
}

test "the variants of a tune with no key stay together" {
  expect families_after([("C", ""), ("D", "N:Variant of X:3\nK:D"), ("E", "N:Variant of X:3\nK:D")])
    == ["A", "B", "DE"]
}

test "a tune that's in the book twice is added again, as another setting" {
  item = Item { tune: kesh, has_key: true }
  expect plan(Notebook {}, [item, item]).outcomes == [:added, :another_setting]
}

test "an added tune's line has its mistakes, and then its closest relative" {
  before = Library.new(notebook_of([soldiers_joy, kesh_in_a, kesh]))
  expect report_line(before, Tune { ..kesh, title: "Mine", notes: "{kesh.notes}??" }, :added)
    == "Added: Mine (2 mistakes, like The Kesh)"
  expect report_line(before, cooleys, :added) == "Added: Cooley's"
}

test "it has the mark that Ctrl-O will give the tune" {
  notes = "D6|F6|A6|G6|B6|E6|".first_bytes(3 * each(0, 5, 6))
  imported = Tune { title: "Mine", key: each("D", "H"), meter: "3/4", notes }
  mark = Library.new(notebook_of([imported])).obstacle(0).map(found => " ({found.mark})") else ""
  expect report_line(Library.new(Notebook {}), imported, :added) == "Added: Mine{mark}"
}
