// Files the tunes of a book, and says what became of each.
import ./book_reader { Item }
import ./book_text
import ./library { Library }
import ./namesakes { Namesakes }
import ./notebook { Entry, Notebook }
import ./tune { Reading, Tune }

pub table Outcome | is_added: Bool {
  added           | true
  another_setting | true
  no_key          | false
  already_filed   | false
}

// The notebook as it's to be saved, and an outcome for each of the book's tunes.
pub data Plan { notebook: Notebook, outcomes: List<Outcome> = [] }

pub fn plan(before: Notebook, items: [Item]) -> Plan {
  // No tune is lost or changed, and every new one is filed just as the book has it.
  claim before.entries.is_prefix_of(result.notebook.entries)
  claim tunes_of(result.notebook.entries) == tunes_of(before.entries) + new_tunes(before, items)
  claim result.outcomes.map(outcome => plainly(outcome))
    == items.map(item => outcome_of(before, item))

  claim result.notebook.retired == before.retired
  claim if notebook.have_own_ids(before.entries) { notebook.have_own_ids(result.notebook.entries) }

  // In a book with no variants, neither a title alone nor a likeness alone puts a tune in a family.
  claim if items.all(item => item.variant_of is none) {
    every at in before.entries.size..result.notebook.entries.size {
      belongs_after(result.notebook.entries[at], result.notebook.entries[..at])
    }
  }

  filed = families_by_tune(before.entries)
  var earlier = Namesakes.new(before.entries)

  // There's an id for each position, as when a file without them is read.
  ids = before.unused_ids(before.entries.size + items.size)

  // Each tune has a new family, until it turns out to be filed, a variant or another setting.
  var families = before.unused_families(items.size), planned = Plan { notebook: before }
  spec unused = families
  for at, item in items {
    invariant tunes_of(planned.notebook.entries)
      == tunes_of(before.entries) + new_tunes(before, items[..at])
    invariant planned.outcomes.map(outcome => plainly(outcome))
      == items[..at].map(done => outcome_of(before, done))
    invariant families.size == items.size
    invariant earlier.entries == planned.notebook.entries
    invariant planned.notebook.entries.size <= before.entries.size + at
    invariant every later in planned.notebook.entries.size..ids.size {
      every entry in planned.notebook.entries { entry.id != ids[later] }
    }

    invariant if notebook.have_own_ids(before.entries) {
      notebook.have_own_ids(planned.notebook.entries)
    }

    invariant every later in at..items.size { families[later] == unused[later] }
    invariant if items.all(each => each.variant_of is none) {
      every later in at..items.size { is_unused(unused[later], planned.notebook.entries) }
    }

    invariant if items.all(each => each.variant_of is none) {
      every added in before.entries.size..planned.notebook.entries.size {
        belongs_after(planned.notebook.entries[added], planned.notebook.entries[..added])
      }
    }

    if item.variant_of is some(named) { families[at] = families[named] }
    if not item.has_key {
      planned.outcomes.push(:no_key)
    } else if filed.get(tidied(item.tune)) is some(family) {
      families[at] = family
      planned.outcomes.push(:already_filed)
    } else {
      joined = if may_join(item, before) { earlier.family_for(item.tune) } else { none }
      if joined is some(family) { families[at] = family }
      entry = Entry { id: ids[earlier.entries.size], family: families[at], tune: item.tune }
      earlier.add(entry)
      planned.notebook.entries.push(entry)
      planned.outcomes.push(if joined is none { :added } else { :another_setting })
    }
  }

  planned
}

// Whether it can be another setting. An export has to give an empty notebook the same families.
fn may_join(item: Item, before: Notebook) -> Bool {
  item.variant_of is none and not (item.starts_family and before.entries.is_empty())
}

// If she has a tune twice, it's the first that counts.
fn families_by_tune(entries: [Entry]) -> Map<Tune, Int> {
  claim every wanted: Tune {
    result.has(wanted) == any entry in entries { tidied(entry.tune) == wanted }
  }

  var families = Map<Tune, Int>()
  for entry in entries { _ = families.get_or_insert(tidied(entry.tune), entry.family) }

  families
}

// Two tunes are the same if this makes them equal. It takes the notes as a book holds them, so that
// a tune is still the same when its export comes back.
fn tidied(typed: Tune) -> Tune {
  lines = book_text.note_lines(typed.notes)
  Tune {
    title: typed.title.trim(),
    key: typed.key.trim(),
    meter: typed.meter.trim(),
    unit: typed.unit.trim(),
    notes: lines.map(line => line.trim_end()).join("\n"),
  }
}

// `before` has the tunes that she had before the import.
pub fn report_line(before: Library, imported: Tune, outcome: Outcome) -> Text {
  match outcome {
    :no_key => "Skipped: {imported.title} (no K: line)"
    :already_filed => "Skipped: {imported.title} (already filed)"
    :added | :another_setting => match remarks(before, imported, outcome) {
      [] => "Added: {imported.title}"
      found => "Added: {imported.title} ({found.join(", ")})"
    }
  }
}

fn remarks(before: Library, imported: Tune, outcome: Outcome) -> List<Text> {
  reading: Reading? = imported.read() catch tune.BadHeading(_) { none }
  mistakes = reading?.mistake_count() else 0
  intervals = reading?.intervals else []

  var found = List<Text>()
  if mistakes > 0 { found.push(mistakes.with_noun("mistake")) }
  if library.obstacle_of(reading) is some(obstacle) { found.push(obstacle.mark) }
  if outcome is :another_setting {
    found.push("another setting")
  } else if before.relatives(intervals).first() is some(closest) {
    found.push("like {before.entry(closest.index).tune.title}")
  }

  found
}

pub fn totals(outcomes: [Outcome]) -> Text {
  added = outcomes.count(outcome => outcome.is_added)
  "{added} added, {outcomes.size - added} skipped."
}

// The terms that the claims use.

spec fn outcome_of(before: Notebook, item: Item) -> Outcome {
  if not item.has_key { return :no_key }
  is_filed = any entry in before.entries { tidied(entry.tune) == tidied(item.tune) }
  if is_filed { :already_filed } else { :added }
}

spec fn plainly(outcome: Outcome) -> Outcome {
  if outcome is :another_setting { :added } else { outcome }
}

spec fn new_tunes(before: Notebook, items: [Item]) -> [Tune] {
  items.filter(item => outcome_of(before, item) is :added).map(item => item.tune)
}

spec fn tunes_of(entries: [Entry]) -> [Tune] { entries.map(entry => entry.tune) }

spec fn is_unused(family: Int, entries: [Entry]) -> Bool {
  every entry in entries { entry.family != family }
}

// It starts a family, or it's another setting of a tune in its family.
spec fn belongs_after(added: Entry, earlier: [Entry]) -> Bool {
  is_unused(added.family, earlier) or any entry in earlier {
    entry.family == added.family and namesakes.is_setting_of(added.tune, entry.tune)
  }
}
