// The collection of saved tunes, and the changes that can be made to it.
import json { Json }
import ./tune { Tune }

// Tunes with the same `family` are variants of one another, and the one that was filed first is the
// family's head. The `id` tells identical tunes apart, and is 0 if the file had none for it, until
// `give_ids`.
pub data Entry { id: Int = 0, family: Int, tune: Tune }

// The entries are in the order that they were filed. `retired` has the ids and families of those
// that have been removed. Another window may still know a tune or a family by one of those numbers,
// so they're never given again.
pub data Notebook { entries: List<Entry> = [], retired: List<Int> = [] }

pub Notebook is Json { is_saved = true }

// A change names an entry by its id and all that it held when it was read. So if another window has
// edited it since, the change is refused and that edit is kept.
pub type Change = add(Tune) | add_variant(Tune, of: Entry) | revise(Entry, to: Tune) | remove(Entry)

pub data ChangedElsewhere {}

// Returns the entry that was filed or removed.
pub fn Notebook.apply(edit self, change: Change) -> Entry {
  claim if fails { @entries == old @entries }
  claim succeeds == match change {
    :add(_) => true
    :add_variant(_, seen) | :revise(seen, _) | :remove(seen) => (old @entries).has(seen)
  }

  // A tune is filed just as it was typed, and no other is lost or changed.
  claim if succeeds {
    match change {
      :add(typed) => @entries == old @entries + [result]
        and result.tune == typed
        and every other in old @entries { other.family != result.family }
      :add_variant(typed, member) => @entries == old @entries + [result]
        and result == Entry { ..member, id: result.id, tune: typed }
      :revise(seen, typed) => result == Entry { ..seen, tune: typed }
        and (old @entries).find(seen) is some(at)
        and @entries == (old @entries)[..at] + [result] + (old @entries)[at + 1..]
      :remove(seen) => (old @entries).find(seen) is some(at)
        and @entries == (old @entries)[..at] + (old @entries)[at + 1..]
    }
  }

  // Wherever she picked a tune, that's the one that's corrected or removed.
  claim if succeeds and have_own_ids(old @entries) {
    every at, picked in old @entries {
      match change {
        :add(_) | :add_variant(_, _) => result.id != picked.id
        :revise(seen, _) => @entries[at] == if picked == seen { result } else { picked }
        :remove(seen) => @entries.has(picked) == (picked != seen)
      }
    }
  }

  claim if have_own_ids(old @entries) { have_own_ids(@entries) }

  match change {
    :add(typed) => @add(@unused_families(1)[0], typed)
    :add_variant(typed, member) => @add(@entries[@position_of(member)].family, typed)
    :revise(seen, typed) => {
      at = @position_of(seen)
      @entries[at].tune = typed
      @entries[at]
    }
    :remove(seen) => {
      removed = @entries.remove(@position_of(seen))
      @retired.push_unique(removed.id)
      @retired.push_unique(removed.family)
      removed
    }
  }
}

fn Notebook.add(edit self, family: Int, typed: Tune) -> Entry {
  entry = Entry { id: @unused_ids(1)[0], family, tune: typed }
  @entries.push(entry)
  entry
}

fn Notebook.position_of(self, entry: Entry) -> Size {
  @entries.find(entry) else fail ChangedElsewhere {}
}

// Gives an id to each entry that has none, as in an older file, or has an earlier entry's, as after
// it has been copied by hand. Every window gives the same ones to the same file.
pub fn Notebook.give_ids(edit self) {
  claim have_own_ids(@entries)
  claim @entries.size == (old @entries).size
    and every at, entry in old @entries { @entries[at] == Entry { ..entry, id: @entries[at].id } }

  unused = @unused_ids(@entries.size)
  var given = Set.of([0])
  for at in 0..@entries.size {
    invariant every done in 0..at {
      given.has(@entries[done].id)
        and @entries[done] == Entry { ..(old @entries)[done], id: @entries[done].id }
    }

    invariant every later in at..@entries.size {
      @entries[later] == (old @entries)[later] and not given.has(unused[later])
    }

    if given.has(@entries[at].id) { @entries[at].id = unused[at] }
    given.add(@entries[at].id)
  }
}

// The lowest numbers that no tune has, or has had.
pub fn Notebook.unused_ids(self, count: Size) -> List<Int> {
  lowest_unused(@entries.map(entry => entry.id) + @retired, count)
}

// The lowest numbers that no family has, or has had.
pub fn Notebook.unused_families(self, count: Size) -> List<Int> {
  claim result.size == count
  claim every number in result {
    every entry in @entries { entry.family != number }
  }

  claim every later in 0..count {
    every at in 0..later { result[at] < result[later] }
  }

  lowest_unused(@entries.map(entry => entry.family) + @retired, count)
}

fn lowest_unused(numbers: [Int], count: Size) -> List<Int> {
  claim result.size == count
  claim every number in result { number > 0 and not numbers.has(number) }
  claim every later in 0..count {
    every at in 0..later { result[at] < result[later] }
  }

  used = Set.of(numbers)
  var unused = List<Int>(), number = 1
  while unused.size < count {
    if not used.has(number) { unused.push(number) }
    number += 1
  }

  unused
}

pub spec fn have_own_ids(entries: [Entry]) -> Bool {
  every later in 0..entries.size {
    every at in 0..later { entries[at].id != entries[later].id }
  }
}
