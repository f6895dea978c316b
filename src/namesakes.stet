// Finds the family that a tune is another setting of, by its title and its melody together.
import unicode
import ./library
import ./matching
import ./notebook { Entry }
import ./outline { Interval }
import ./tune { Tune }

// The earlier tunes, in the order that they were filed. Reading a tune is slow, and most have no
// namesake, so `intervals` has just those that have been compared, by their positions.
pub type Namesakes {
  pub readonly entries: List<Entry> = [],
  positions_by_title: Map<Text, List<Size>> = Map(),
  intervals: Map<Size, List<Interval>> = Map(),
}
  claim every title, positions in @positions_by_title {
    every at in positions {
      at < @entries.size and title_key(@entries[at].tune.title) == title
    }
  }
  claim every at, entry in @entries {
    if title_key(entry.tune.title) is some(title) {
      @positions_by_title.get(title) is some(positions) and positions.has(at)
    }
  }
  claim every at, melody in @intervals {
    at < @entries.size and melody == library.intervals_of(@entries[at].tune)
  }

pub fn Namesakes.new(entries: [Entry] = []) -> Namesakes {
  claim result.entries == entries

  var namesakes = Namesakes {}
  for entry in entries { namesakes.add(entry) }

  namesakes
}

pub fn Namesakes.add(edit self, entry: Entry) {
  claim @entries == old @entries + [entry]

  if title_key(entry.tune.title) is some(title) {
    @positions_by_title.get_or_insert(title, []).push(@entries.size)
  }

  @entries.push(entry)
}

// The family of its closest relative with the same title. In a tie, that's the one filed first.
pub fn Namesakes.family_for(edit self, setting: Tune) -> Int? {
  claim @entries == old @entries
  claim match result {
    some(family) => any entry in @entries {
      entry.family == family and is_setting_of(setting, entry.tune)
    }
    none => every entry in @entries { not is_setting_of(setting, entry.tune) }
  }

  positions = try @positions_by_title.get(try title_key(setting.title))
  var melodies = List<List<Interval>>()
  for at in positions { melodies.push(@intervals_at(at)) }

  found = matching.relatives(library.intervals_of(setting), melodies)
  closest = try found.first()
  @entries[positions[closest.index]].family
}

// Whether `family_for` would find one. This can stop at the first.
pub fn Namesakes.has_family_for(edit self, setting: Tune) -> Bool {
  claim @entries == old @entries
  claim result == any entry in @entries { is_setting_of(setting, entry.tune) }

  title = title_key(setting.title) else return false
  positions = @positions_by_title.get(title) else return false
  melody = library.intervals_of(setting)
  for at in positions {
    if matching.is_relative(melody, @intervals_at(at)) { return true }
  }

  false
}

fn Namesakes.intervals_at(edit self, at: Size) -> List<Interval> {
  claim @entries == old @entries and @positions_by_title == old @positions_by_title
  claim result == library.intervals_of(@entries[at].tune)

  if not @intervals.has(at) { @intervals[at] = library.intervals_of(@entries[at].tune) }
  @intervals[at]
}

// Two titles are the same if they have the same key. One with no key matches nothing.
fn title_key(title: Str) -> Text? {
  key = unicode.name_key(title)
  if key.is_empty() or key == "untitled" { none } else { key }
}

// It takes both the title and the likeness.
pub spec fn is_setting_of(setting: Tune, earlier: Tune) -> Bool {
  title_key(setting.title) is not none
    and title_key(setting.title) == title_key(earlier.title)
    and matching.is_relative(library.intervals_of(setting), library.intervals_of(earlier))
}
