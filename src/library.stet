// A notebook that's ready to be searched, by melody or by title.
import unicode
import ./matching { Relative }
import ./notebook { Entry, Notebook }
import ./outline { Interval }
import ./tune { Reading, Tune }

// An entry's position. If it's a variant, `head` is that of its family's head.
pub data Listed { index: Size, head: Size? }

// `catalog` has the families in order of title, each with its members in the order they were filed.
pub type Library {
  pub readonly notebook: Notebook,
  intervals: List<List<Interval>>,
  lower_titles: List<Text>,
  pub readonly catalog: List<Listed>,
}
  claim @intervals == @notebook.entries.map(entry => intervals_of(entry.tune))

pub fn Library.new(notebook: Notebook) -> Library {
  claim result.notebook == notebook

  lower_titles = notebook.entries.map(entry => unicode.lower(entry.tune.title))
  Library {
    notebook,
    intervals: notebook.entries.map(entry => intervals_of(entry.tune)),
    lower_titles,
    catalog: catalog_of(notebook.entries, lower_titles),
  }
}

pub fn Library.entry(self, index: Size) -> read Entry { @notebook.entries[index] }

// A tune whose heading can't be read stays in the notebook, but is nobody's relative until it's
// mended.
pub fn intervals_of(filed: Tune) -> List<Interval> {
  filed.read().intervals catch tune.BadHeading(_) { [] }
}

fn catalog_of(entries: [Entry], lower_titles: [Text]) -> List<Listed> {
  var heads = Map<Int, Size>(), catalog = List<Listed>()
  for index, entry in entries {
    catalog.push(Listed { index, head: heads.get(entry.family) })
    _ = heads.get_or_insert(entry.family, index)
  }

  catalog.sorted_by(listed => {
    head = listed.head else listed.index
    (lower_titles[head][..], head)
  })
}

pub fn Library.relatives(self, typed: [Interval]) -> List<Relative> {
  // A saved tune is always found from a shared part of 16 strong notes, wherever that comes in
  // either, or from any six or more of its strong notes in a row if that's all that's typed.
  claim every index, entry in @notebook.entries {
    if entry.tune.read() returns saved and matching.share_enough(typed, saved.intervals) {
      result.any(relative => relative.index == index)
    }
  }

  matching.relatives(typed, @intervals)
}

// Why the search can't be relied on to find a tune.
pub table Obstacle | mark: Str {
  too_short        | "too short"
  unreadable       | "unreadable"
}

// `reading` is none for a tune whose heading can't be read.
pub fn obstacle_of(reading: Reading?) -> Obstacle? {
  readable = reading else return :unreadable
  if is_long_enough(readable.intervals) { none } else { :too_short }
}

fn is_long_enough(intervals: [Interval]) -> Bool { intervals.size >= matching.min_intervals }

pub fn Library.obstacle(self, index: Size) -> Obstacle? {
  require index < @notebook.entries.size

  claim if @notebook.entries[index].tune.read() returns saved {
    result == if saved.strong_notes.size < 6 { some(Obstacle.too_short) } else { none }
  } else {
    result == :unreadable
  }

  // This saves reading most tunes again.
  if is_long_enough(@intervals[index]) { return none }
  obstacle_of(@entry(index).tune.read() catch tune.BadHeading(_) { none })
}

// The tunes with `query` in their own title, or in that of their family's head.
pub fn Library.titled(self, query: Str) -> List<Listed> {
  wanted = unicode.lower(query.trim())
  @catalog.filter(
    listed => @lower_titles[listed.index].contains(wanted)
      or @lower_titles[listed.head else listed.index].contains(wanted)
  )
}
