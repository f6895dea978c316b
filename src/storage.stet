// The notebook's file, which is JSON that a person can read.
import io
import json
import ./book_reader { Item }
import ./importing { Outcome, Plan }
import ./notebook { Change, ChangedElsewhere, Entry, Notebook }

// The screen is frozen while we wait for another window to finish saving.
const max_wait = 5s

pub data Failure { message: Text }

pub fn load(path: Path) -> Notebook {
  decode(io.read(path) catch e { fail Failure { message: e.unquoted() } })
}

// Makes the file if it's missing, so that a bad path shows up before a tune has been typed.
pub fn open(path: Path) -> Notebook {
  create_if_missing(path) catch e { fail Failure { message: e.unquoted() } }
  load(path)
}

// Unlike `io.save_new`, an update follows a link. Another window may get there first.
fn create_if_missing(path: Path) {
  if io.stat(path) is not none { return }
  empty = encode(Notebook {})
  io.update(path, wait: max_wait, contents => copy (contents else empty))
}

fn encode(notebook: Notebook) -> List<u8> { json.pretty(json.encode(notebook)).into_bytes() }

fn decode(contents: [u8]) -> Notebook {
  claim if succeeds { notebook.have_own_ids(result.entries) }

  var decoded = json.decode_saved<Notebook>(contents) catch e {
    fail Failure { message: "the file isn't a tune notebook: {e}" }
  }

  decoded.give_ids()
  decoded
}

// Applies the change to what the file holds now, so tunes filed from another window are kept. If
// the file has gone, `last_seen` may be the only copy of its tunes, so it's made again from those.
// Returns the notebook as it was saved, and the entry that was filed or removed.
pub fn save(path: Path, change: Change, last_seen: Notebook) -> (Notebook, Entry) {
  var saved: (Notebook, Entry)? = none
  io.update(path, wait: max_wait, contents => {
    var current = if contents is some(bytes) { decode(bytes) } else { copy last_seen }
    entry = current.apply(change)
    encoded = encode(current)
    saved = (current, entry)
    encoded
  }) catch e {
    fail match e {
      Failure(failure) => failure
      io.Error(problem) => Failure { message: problem.unquoted() }
      ChangedElsewhere(_) => Failure { message: "that tune has been changed in another window" }
    }
  }

  saved else panic("an update that succeeds has called its closure")
}

// Files all of a book's new tunes in one change to what the file holds now. Returns the notebook as
// it was before that, and what became of each tune.
//
// Comparing the tunes that share a title can take a while, so it's done when no window has to wait.
// If one saves meanwhile, it's done again.
pub fn save_all(path: Path, items: [Item]) -> (Notebook, List<Outcome>) {
  // This is only a first guess at what's there. If it's wrong, or the file can't be used, the save
  // finds that out and says why.
  var seen = look_at(path) catch _ { Snapshot.of(none) }
  loop {
    plan = importing.plan(seen.notebook, items)
    save_plan(path, plan, seen.contents) catch Outdated(found) {
      seen = Snapshot.of(found.contents)
      continue
    }

    return (seen.notebook, plan.outcomes)
  }
}

// What the file held at one moment. If it was missing, there are no `contents`.
data Snapshot { contents: List<u8>?, notebook: Notebook }

fn Snapshot.of(take contents: List<u8>?) -> Snapshot {
  notebook = if contents is some(bytes) { decode(bytes) } else { Notebook {} }
  Snapshot { contents, notebook }
}

// It reads only a plain file, since a pipe or a device might never end.
fn look_at(path: Path) -> Snapshot {
  Snapshot.of(if io.stat(path)?.kind == :file { io.read(path) } else { none })
}

// The file now has these `contents`, which aren't those that the plan was made for.
data Outdated { contents: List<u8>? }

// If nothing is added, a file that's there stays just as it was written.
fn save_plan(path: Path, plan: Plan, planned_for: List<u8>?) {
  adds_nothing = not plan.outcomes.any(outcome => outcome.is_added)
  io.update(path, wait: max_wait, contents => {
    if contents != planned_for { fail Outdated { contents } }
    if adds_nothing and contents is some(bytes) { copy bytes } else { encode(plan.notebook) }
  }) catch io.Error(problem) {
    fail Failure { message: problem.unquoted() }
  }
}
