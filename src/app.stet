// The state of the interface, and what the collector can do to it. It's copied at every key, so
// whatever can be large is Frozen.
import ./comparison { Comparison }
import ./draft { Draft }
import ./library { Library }
import ./matching { Relative }
import ./notebook { Change, Entry, Notebook }
import ./pitch { Key }
import ./storage
import ./transposing { Direction }
import ./tune { Reading, Tune }

// The relative that's selected, laid beside the draft.
pub data Shown { entry: Entry, reading: Reading, comparison: Comparison }

// The ways to leave the draft behind.
pub type Departure = new_tune | open(Entry) | quit

// Why the collection is being listed.
pub type Purpose = open | file_variant

pub data Browsing { query: Text = "", row: Size = 0 }

// What's in front of the editor.
pub type Dialog =
  | filing
  | confirming(Departure)
  | collection(Purpose)
  | removing(Entry)
  | moving
  | help

// A line or two for her to read, which stays until the next key.
pub data Notice { text: Text, is_warning: Bool = false }

// `opened` is the entry that the draft was opened from, or was last filed as. `chosen` is the
// relative that she picked, and while there is one, it's the `selected` row.
pub type App {
  path: Path,
  pub readonly library: Frozen<Library>,
  pub draft: Draft,
  pub readonly opened: Entry? = none,
  pub dialog: Dialog? = none,
  pub browsing: Browsing = Browsing {},
  pub target_key: Text = "",
  pub notice: Notice? = none,
  pub readonly has_quit: Bool = false,
  pub readonly relatives: Frozen<List<Relative>> = Frozen.of([]),
  chosen: Entry? = none,
  pub readonly selected: Size = 0,
  pub readonly shown: Frozen<Shown>? = none,
}

pub fn App.new(path: Path, notebook: Notebook) -> App {
  App { path, library: Frozen.of(Library.new(notebook)), draft: Draft.new(Tune {}) }
}

// Call this after the inputs have had a key.
pub fn App.refresh(edit self) {
  before = copy @draft.intervals()
  if not @draft.refresh() { return }

  // Most keys don't add a strong note, and then the search would find the same.
  if @draft.intervals() == before { @compare() } else { @search() }
}

// Call this whenever the draft's intervals or the library have changed. With no choice, the closest
// relative is selected.
fn App.search(edit self) {
  // If her choice is listed, it's selected, and it's still her choice.
  claim if (old self).chosen is some(entry) {
    if @relatives.any(relative => @library.notebook.entries.get(relative.index) == entry) {
      @chosen == entry
        and @relatives.get(@selected) is some(relative)
        and @library.notebook.entries.get(relative.index) == entry
    }
  }

  itself = if @opened is some(entry) { @library.notebook.entries.find(entry) } else { none }
  found = @library.relatives(@draft.intervals())
  @relatives = Frozen.of(found.filter(relative => itself != relative.index))
  if @chosen is some(entry) and row_for(entry, @relatives, @library.notebook.entries) is some(row) {
    return @choose(row)
  }

  @chosen = none
  @selected = 0
  @compare()
}

// Where her choice is listed now. If it's been changed or removed, the closest of its family stands
// in for it.
fn row_for(chosen: Entry, relatives: [Relative], entries: [Entry]) -> Size? {
  if entries.has(chosen) {
    relatives.find_where(relative => entries[relative.index] == chosen)
  } else {
    relatives.find_where(relative => entries[relative.index].family == chosen.family)
  }
}

pub fn App.choose(edit self, row: Size) {
  @chosen = @library.entry(@relatives[row].index)
  @selected = row
  @compare()
}

fn App.compare(edit self) {
  @shown = none
  relative = @relatives.get(@selected) else return
  :readable(typed) = @draft.read_result else return
  entry = @library.entry(relative.index)
  reading = entry.tune.read() catch _ { panic("a relative has intervals, so it can be read") }
  compared = comparison.compare(typed, reading, relative.passages)
  @shown = Frozen.of(Shown { entry, reading, comparison: compared })
}

pub fn App.warn(edit self, text: Str) { @notice = Notice { text, is_warning: true } }

// Mistakes don't stop a tune from being filed, since some tunes really have a crooked bar.
pub fn App.start_filing(edit self) {
  if @draft.read_result is :unreadable(problem) { return @warn(problem.message) }
  if @draft.tune.notes.is_blank() { return @warn("There are no notes to file yet.") }
  if @draft.tune.title.is_blank() { return @warn("Give the tune a title first.") }
  @dialog = :filing
}

// If it can't be saved, the draft stays as it is.
pub fn App.file(edit self, change: Change) {
  @dialog = none
  if @save(change) is some(entry) {
    @opened = entry
    var text = "{summary(change)} Ctrl-N starts another tune."
    index = @library.notebook.entries.find(entry) else panic("it has just been filed")
    if @library.obstacle(index) == :too_short {
      text += "\nIt's too short to be recognized, which takes six strong notes."
    }

    @notice = Notice { text }
  }

  @search()
}

pub fn App.browse(edit self, purpose: Purpose) {
  @browsing = Browsing {}
  @dialog = :collection(purpose)
}

pub fn App.remove(edit self, entry: Entry) {
  @dialog = :collection(:open)
  if @save(:remove(entry)) is not none { @notice = Notice { text: summary(:remove(entry)) } }
  @search()
}

fn summary(change: Change) -> Text {
  match change {
    :add(_) => "Filed as a new tune."
    :add_variant(_, member) => "Filed as a variant of {member.tune.title}."
    :revise(_, _) => "Saved."
    :remove(entry) => "Removed {entry.tune.title}."
  }
}

// This changes the library, so the relatives have to be found afresh after it.
fn App.save(edit self, change: Change) -> Entry? {
  (saved, entry) = storage.save(@path, change, @library.notebook) catch failure {
    @warn("Not saved: {failure.message}")

    // Another window may have caused that, so catch up with it.
    @catch_up()
    return none
  }

  @adopt(saved)
  entry
}

// Takes in what other windows have filed, corrected or removed. If the file is missing or can't be
// read, this window may have the only copy of the tunes, so it keeps them.
pub fn App.catch_up(edit self) {
  claim identical(@draft, old @draft)
  claim never uses files except [files.read]

  // This takes a small part of the time that a new library does, and unlike the file's size and
  // date, it can't miss a change.
  notebook = storage.load(@path) catch _ { return }
  if notebook.entries == @library.notebook.entries { return }
  @adopt(notebook)
  @search()
}

// If the open tune has been removed or replaced, it stays in the editor, but isn't filed.
fn App.adopt(edit self, notebook: Notebook) {
  @library = Frozen.of(Library.new(notebook))
  if @opened is some(entry) and not notebook.entries.has(entry) { @opened = none }
}

pub fn App.start_moving(edit self) {
  if @draft.read_result is :unreadable(problem) { return @warn(problem.message) }
  @target_key.clear()
  @dialog = :moving
}

pub fn App.move_to(edit self, target: Key, direction: Direction) {
  @dialog = none
  moved = transposing.moved(@draft.tune, target, direction) catch refusal {
    return @warn(refusal.message)
  }

  @draft = Draft.new(moved)
  @search()
}

pub fn App.has_unfiled_work(self) -> Bool {
  if @opened is some(entry) { return @draft.tune != entry.tune }
  not (@draft.tune.notes.is_blank() and @draft.tune.title.is_blank())
}

pub fn App.ask_to_leave(edit self, departure: Departure) {
  if @has_unfiled_work() { @dialog = :confirming(departure) } else { @leave(departure) }
}

// Discards the draft.
pub fn App.leave(edit self, departure: Departure) {
  @dialog = none
  match departure {
    // The next tune is likely to be in the same key and meter as the last.
    :new_tune => @start_draft(Tune { ..@draft.tune, title: "", notes: "" }, none)
    :open(entry) => @start_draft(entry.tune, entry)
    :quit => @has_quit = true
  }
}

fn App.start_draft(edit self, typed: Tune, opened: Entry?) {
  @draft = Draft.new(typed)
  @opened = opened
  @chosen = none
  @search()
}
