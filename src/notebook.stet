// The collection of saved tunes, and the changes that can be made to it.
import json { Json }
import ./tune { Tune }

// Tunes with the same `family` are variants of one another.
pub data Entry { family: Int, tune: Tune }

// The entries are in the order that they were filed.
pub data Notebook { entries: List<Entry> = [] }

pub Notebook is Json { is_saved = true }

// A change names an entry by all that it held when it was read. So if another window has edited it
// since, the change is refused and that edit is kept.
pub type Change = add(Tune) | add_variant(Tune, of: Entry) | revise(Entry, to: Tune) | remove(Entry)

pub data ChangedElsewhere {}

// Returns the entry that was filed or removed.
pub fn Notebook.apply(edit self, change: Change) -> Entry {
  claim if fails { @entries == old @entries }
  claim succeeds == match change {
    :add(_) => true
    :add_variant(_, seen) | :revise(seen, _) | :remove(seen) => (old @entries).has(seen)
  }

  // A tune is filed just as it was typed, and no other is lost or changed.
  claim if succeeds {
    match change {
      :add(typed) => @entries == old @entries + [result]
        and result.tune == typed
        and every other in old @entries { other.family != result.family }
      :add_variant(typed, original) => @entries == old @entries + [result]
        and result == Entry { family: original.family, tune: typed }
      :revise(seen, typed) => result == Entry { family: seen.family, tune: typed }
        and (old @entries).find(seen) is some(at)
        and @entries == (old @entries)[..at] + [result] + (old @entries)[at + 1..]
      :remove(seen) => (old @entries).find(seen) is some(at)
        and @entries == (old @entries)[..at] + (old @entries)[at + 1..]
    }
  }

  match change {
    :add(typed) => @add(Entry { family: @unused_families(1)[0], tune: typed })
    :add_variant(typed, original) =>
      @add(Entry { family: @entries[@position_of(original)].family, tune: typed })
    :revise(seen, typed) => {
      at = @position_of(seen)
      @entries[at].tune = typed
      @entries[at]
    }
    :remove(seen) => @entries.remove(@position_of(seen))
  }
}

fn Notebook.add(edit self, entry: Entry) -> Entry {
  @entries.push(entry)
  entry
}

fn Notebook.position_of(self, entry: Entry) -> Size {
  @entries.find(entry) else fail ChangedElsewhere {}
}

// The lowest numbers that no family has.
pub fn Notebook.unused_families(self, count: Size) -> List<Int> {
  claim result.size == count
  claim every number in result {
    every entry in @entries { entry.family != number }
  }

  claim every later in 0..count {
    every at in 0..later { result[at] < result[later] }
  }

  used = Set.of(@entries.map(entry => entry.family))
  var unused = List<Int>(), family = 1
  while unused.size < count {
    if not used.has(family) { unused.push(family) }
    family += 1
  }

  unused
}
