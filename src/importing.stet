// Files the tunes of a book, and says what became of each.
import ./book { Item }
import ./library { Library, Obstacle }
import ./matching
import ./notebook { Entry, Notebook }
import ./tune { Tune }

pub type Outcome = added | no_key | already_filed

// `entries` are the ones to add, and there's an outcome for each of the book's tunes.
pub data Plan { entries: List<Entry> = [], outcomes: List<Outcome> = [] }

pub fn plan(before: Notebook, items: [Item]) -> Plan {
  var filed = Map<Tune, Int>()
  for entry in before.entries { _ = filed.get_or_insert(tidied(entry.tune), entry.family) }

  // Each tune has a new family, until it turns out to be filed or to be a variant.
  var families = before.unused_families(items.size), planned = Plan {}
  for at, item in items {
    if item.original is some(original) { families[at] = families[original] }
    if not item.has_key {
      planned.outcomes.push(:no_key)
    } else if filed.get(tidied(item.tune)) is some(family) {
      families[at] = family
      planned.outcomes.push(:already_filed)
    } else {
      planned.entries.push(Entry { family: families[at], tune: item.tune })
      planned.outcomes.push(:added)
    }
  }

  planned
}

// Two tunes are the same if this makes them equal.
fn tidied(typed: Tune) -> Tune {
  Tune {
    title: typed.title.trim(),
    key: typed.key.trim(),
    meter: typed.meter.trim(),
    unit: typed.unit.trim(),
    notes: typed.notes.split('\n')
      .filter(line => not line.is_blank())
      .map(line => line.trim_end())
      .join("\n"),
  }
}

// `before` has the tunes that she had before the import.
pub fn report_line(before: Library, imported: Tune, outcome: Outcome) -> Text {
  match outcome {
    :no_key => "Skipped: {imported.title} (no K: line)"
    :already_filed => "Skipped: {imported.title} (already filed)"
    :added => match remarks(before, imported) {
      [] => "Added: {imported.title}"
      found => "Added: {imported.title} ({found.join(", ")})"
    }
  }
}

fn remarks(before: Library, imported: Tune) -> List<Text> {
  reading = imported.read() catch tune.BadHeading(_) { return [Obstacle.unreadable.mark] }
  var found = List<Text>()
  mistakes = reading.mistake_count()
  if mistakes > 0 { found.push(mistakes.with_noun("mistake")) }
  if reading.intervals.size < matching.min_intervals { found.push(Obstacle.too_short.mark) }
  if before.relatives(reading.intervals).first() is some(closest) {
    found.push("like {before.entries[closest.index].tune.title}")
  }

  found
}

pub fn totals(outcomes: [Outcome]) -> Text {
  added = outcomes.count(outcome => outcome is :added)
  "{added} added, {outcomes.size - added} skipped."
}
