// A notebook that's ready to be searched.
import ./matching { Relative }
import ./notebook { Entry, Notebook }
import ./outline { Interval }
import ./tune

pub type Library { pub readonly entries: List<Entry>, intervals: List<List<Interval>> }

pub fn Library.new(notebook: Notebook) -> Library {
  Library {
    entries: notebook.entries,
    intervals: notebook.entries.map(entry => intervals_of(entry)),
  }
}

// A tune whose heading can't be read stays in the notebook, but is nobody's relative until it's
// mended.
fn intervals_of(entry: Entry) -> List<Interval> {
  entry.tune.read().intervals catch tune.BadHeading(_) { [] }
}

pub fn Library.relatives(self, typed: [Interval]) -> List<Relative> {
  matching.relatives(typed, @intervals)
}
