// Finds the family that a tune is another setting of, by its title and its melody together.
import unicode
import ./library
import ./matching
import ./notebook { Entry }
import ./outline { Interval }
import ./tune { Tune }

// The earlier tunes, in the order that they were filed. Reading a tune is slow, and most have no
// namesake, so `intervals` has just those that have been compared, by their positions.
pub type Namesakes {
  pub readonly entries: List<Entry> = [],
  positions_by_title: Map<Text, List<Size>> = Map(),
  intervals: Map<Size, List<Interval>> = Map(),
}

pub fn Namesakes.new(entries: [Entry] = []) -> Namesakes {
  var namesakes = Namesakes {}
  for entry in entries { namesakes.add(entry) }

  namesakes
}

pub fn Namesakes.add(edit self, entry: Entry) {
  if title_key(entry.tune.title) is some(title) {
    @positions_by_title.get_or_insert(title, []).push(@entries.size)
  }

  @entries.push(entry)
}

// The family of its closest relative with the same title. In a tie, that's the one filed first.
pub fn Namesakes.family_for(edit self, setting: Tune) -> Int? {
  positions = try @positions_by_title.get(try title_key(setting.title))
  var melodies = List<List<Interval>>()
  for at in positions { melodies.push(@intervals_at(at)) }

  found = matching.relatives(library.intervals_of(setting), melodies)
  closest = try found.first()
  @entries[positions[closest.index]].family
}

// Whether `family_for` would find one. This can stop at the first.
pub fn Namesakes.has_family_for(edit self, setting: Tune) -> Bool {
  title = title_key(setting.title) else return false
  positions = @positions_by_title.get(title) else return false
  melody = library.intervals_of(setting)
  for at in positions {
    if matching.is_relative(melody, @intervals_at(at)) { return true }
  }

  false
}

fn Namesakes.intervals_at(edit self, at: Size) -> List<Interval> {
  if not @intervals.has(at) { @intervals[at] = library.intervals_of(@entries[at].tune) }
  @intervals[at]
}

// Two titles are the same if they have the same key. One with no key matches nothing.
fn title_key(title: Str) -> Text? {
  key = unicode.name_key(title)
  if key.is_empty() or key == "untitled" { none } else { key }
}
