// The notebook's file, which is JSON that a person can read.
import io
import json
import ./book { Item }
import ./importing { Outcome, Plan }
import ./notebook { Change, ChangedElsewhere, Entry, Notebook }

// The screen is frozen while we wait for another window to finish saving.
const max_wait = 5s

pub data Failure { message: Text }

pub fn load(path: Path) -> Notebook {
  decode(io.read(path) catch e { fail Failure { message: e.unquoted() } })
}

// Makes the file if it's missing, so that a bad path shows up before a tune has been typed.
pub fn open(path: Path) -> Notebook {
  create_if_missing(path) catch e { fail Failure { message: e.unquoted() } }
  load(path)
}

// Unlike `io.save_new`, an update follows a link. Another window may get there first.
fn create_if_missing(path: Path) {
  if io.stat(path) is not none { return }
  empty = encode(Notebook {})
  io.update(path, wait: max_wait, contents => copy (contents else empty))
}

fn encode(notebook: Notebook) -> List<u8> { json.pretty(json.encode(notebook)).into_bytes() }

fn decode(contents: [u8]) -> Notebook {
  claim if succeeds { notebook.have_own_ids(result.entries) }

  var decoded = json.decode_saved<Notebook>(contents) catch e {
    fail Failure { message: "the file isn't a tune notebook: {e}" }
  }

  decoded.give_ids()
  decoded
}

// Applies the change to what the file holds now, so tunes filed from another window are kept. If
// the file has gone, `last_seen` may be the only copy of its tunes, so it's made again from those.
// Returns the notebook as it was saved, and the entry that was filed or removed.
pub fn save(path: Path, change: Change, last_seen: Notebook) -> (Notebook, Entry) {
  var saved: (Notebook, Entry)? = none
  io.update(path, wait: max_wait, contents => {
    var current = if contents is some(bytes) { decode(bytes) } else { copy last_seen }
    entry = current.apply(change)
    encoded = encode(current)
    saved = (current, entry)
    encoded
  }) catch e {
    fail match e {
      Failure(failure) => failure
      io.Error(problem) => Failure { message: problem.unquoted() }
      ChangedElsewhere(_) => Failure { message: "that tune has been changed in another window" }
    }
  }

  saved else panic("an update that succeeds has called its closure")
}

// Files all of a book's new tunes in one change to what the file holds now. Returns the notebook as
// it was before that, and what became of each tune.
//
// Comparing the tunes that share a title can take a while, so it's done when no window has to wait.
// If one saves meanwhile, it's done again.
pub fn save_all(path: Path, items: [Item]) -> (Notebook, List<Outcome>) {
  var prepared: Prepared? = none
  loop {
    io.update(path, wait: max_wait, contents => {
      ready = prepared else fail Unprepared { contents }
      if contents != ready.contents { fail Unprepared { contents } }
      if not ready.plan.outcomes.any(outcome => outcome.is_added) and contents is some(bytes) {
        return copy bytes
      }

      encode(ready.plan.notebook)
    }) catch e {
      match e {
        Unprepared(found) => prepared = prepare(found.contents, items)
        io.Error(problem) => fail Failure { message: problem.unquoted() }
      }

      continue
    }

    saved = take prepared else panic("an update that succeeds had a plan")
    return (saved.before, saved.plan.outcomes)
  }
}

// An import's plan, which only holds while the file has these `contents`.
data Prepared { contents: List<u8>?, before: Notebook, plan: Plan }
data Unprepared { contents: List<u8>? }

fn prepare(take contents: List<u8>?, items: [Item]) -> Prepared {
  before = if contents is some(bytes) { decode(bytes) } else { Notebook {} }
  plan = importing.plan(before, items)
  Prepared { contents, before, plan }
}
