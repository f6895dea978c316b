// The state of the interface, and what the collector can do to it. It's copied at every key, so
// whatever can be large is Frozen.
import ./comparison { Comparison }
import ./draft { Draft }
import ./library { Library }
import ./matching { Relative }
import ./notebook { Entry, Notebook }
import ./tune { Reading, Tune }

// The relative that's selected, laid beside the draft.
pub data Shown { entry: Entry, reading: Reading, comparison: Comparison }

pub type App {
  pub readonly library: Frozen<Library>,
  pub draft: Draft,
  pub readonly relatives: Frozen<List<Relative>> = Frozen.of([]),
  pub readonly selected: Size = 0,
  pub readonly shown: Frozen<Shown>? = none,
}

pub fn App.new(notebook: Notebook) -> App {
  App { library: Frozen.of(Library.new(notebook)), draft: Draft.new(Tune {}) }
}

// Call this after the inputs have had a key.
pub fn App.refresh(edit self) {
  before = copy @draft.intervals()
  if not @draft.refresh() { return }

  // Most keys don't add a strong note, and then the search would find the same.
  if @draft.intervals() == before { @compare() } else { @search() }
}

// The closest relative is selected, unless she has chosen another and that's still a relative.
fn App.search(edit self) {
  chosen = if @selected > 0 { some(@relatives[@selected].index) } else { none }
  @relatives = Frozen.of(@library.relatives(@draft.intervals()))
  @selected = @relatives.find_where(relative => chosen == relative.index) else 0
  @compare()
}

pub fn App.select(edit self, row: Size) {
  if row == @selected { return }
  @selected = row
  @compare()
}

fn App.compare(edit self) {
  @shown = none
  relative = @relatives.get(@selected) else return
  :readable(typed) = @draft.outcome else return
  entry = @library.entries[relative.index]
  reading = entry.tune.read() catch _ { panic("a relative has intervals, so it can be read") }
  compared = comparison.compare(typed, reading, relative.passages)
  @shown = Frozen.of(Shown { entry, reading, comparison: compared })
}
