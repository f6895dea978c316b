// Writes out each ending's bar in full, so that |:g8|g6|1 ef:|2 ga|| reads as
// |:g8|1 g6ef:|2 g6ga||. There g6 is the endings' shared start.
import ./meter { Meter }
import ./notation { BarLine, Symbol }
import ./rhythm

// Where a symbol was typed. If it's from a shared start, `ending` is the position of the sign of
// the ending that it's been written into.
pub data Source { symbol: Size, ending: Size? = none }

// Returns the symbols in the order that they're read.
pub fn written_out(symbols: [Symbol], meter: Meter) -> List<Source> {
  // No note is lost.
  claim every at, symbol in symbols {
    if symbol is :sound(_) { is_read(result, at) }
  }

  // A tune with no first ending is read just as it's typed.
  claim if not has_first_ending(symbols) { is_as_typed(result, symbols.size) }

  var sources = List<Source>(), shared: Stretch? = none, is_in_first_ending = false
  sources.reserve(symbols.size)
  all = stretches(symbols)
  for index, stretch in all {
    invariant every at in 0..start_of(all, index, symbols) {
      if symbols[at] is :sound(_) { is_read(sources, at) or is_held_back(at, shared, all, index) }
    }

    invariant if not has_first_ending(symbols) {
      shared is none and is_as_typed(sources, start_of(all, index, symbols))
    }

    line = stretch.line
    if is_past_the_endings(line, is_in_first_ending) { shared = none }
    if line.starts_ending { is_in_first_ending = line.starts_first_ending }

    given = if line.starts_ending { shared } else { none }
    if not hides_a_part_sign(line, given) { add(edit sources, stretch.sign, stretch.first) }
    if given is some(start) {
      add(edit sources, start.first, start.end, ending: stretch.first - 1)
    }

    if all.get(index + 1) is some(next) and next.line.starts_first_ending {
      is_shared = given is none and is_shared_start(symbols, stretch, next, meter)
      shared = if is_shared { stretch } else { none }
      if is_shared { continue }
    }

    add(edit sources, stretch.first, stretch.end)
  }

  sources
}

fn add(edit sources: List<Source>, first: Size, end: Size, ending: Size? = none) {
  claim every at: Int {
    is_read(sources, at) == (is_read(old sources, at) or first <= at < end)
  }

  claim if is_as_typed(old sources, first) and first <= end and ending is none {
    is_as_typed(sources, end)
  }

  for symbol in first..end { sources.push(Source { symbol, ending }) }
}

// The stretch and the ending are counted as one, since a triplet or a dotted pair may cross the
// sign.
fn is_shared_start(symbols: [Symbol], stretch: Stretch, ending: Stretch, meter: Meter) -> Bool {
  // In D2|:[1 G6, D2 is outside the repeat.
  if ending.line.is_repeat_sign() { return false }

  start = symbols[stretch.first..stretch.end]
  [alone] = rhythm.read(start, meter).bars else return false
  [joined] = rhythm.read(start + symbols[ending.first..ending.end], meter).bars else return false
  full = meter.bar_length()
  alone.count.length.is_below(full) and not full.is_below(joined.count.length)
}

// In ef|:g6|1, the |1 would come straight after the |: and merge with it, and then ef would no
// longer be a lead-in.
fn hides_a_part_sign(line: BarLine, given: Stretch?) -> Bool {
  line.starts_first_ending and given is some(start) and start.line.divides_parts()
}

// A first ending goes on to its repeat sign, and a later one to the end of the part.
fn is_past_the_endings(line: BarLine, is_in_first_ending: Bool) -> Bool {
  not line.starts_ending
    and if is_in_first_ending { line.is_repeat_sign() } else { line.divides_parts() }
}

// The bar lines at `sign..first`, which act as the one `line`, and what follows them up to the
// next.
data Stretch { line: BarLine = BarLine {}, sign: Size, first: Size, end: Size }

fn stretches(symbols: [Symbol]) -> List<Stretch> {
  claim are_stretches_to(symbols.size, result, symbols)

  var found = List<Stretch>(), current = Stretch { sign: 0, first: 0, end: 0 }, has_notes = false
  for at, symbol in symbols {
    invariant has_notes or every done in current.sign..at { symbols[done] is not :sound(_) }

    if symbol is :bar_line(line) {
      // An ending may have no notes of its own, as the first has in g6|1 :|2 ga.
      if has_notes or (current.line.starts_ending and line != BarLine {}) {
        found.push(current)
        (current, has_notes) = (Stretch { sign: at, first: at, end: at }, false)
      }

      (current.line, current.first) = (current.line.merged_with(line), at + 1)
    }

    has_notes = has_notes or symbol is :sound(_)
    current.end = at + 1
  }

  found.push(current)
  found
}

// The terms that the claims use.

spec fn is_read(sources: [Source], at: Int) -> Bool {
  any source in sources { source.symbol == at }
}

spec fn has_first_ending(symbols: [Symbol]) -> Bool {
  any symbol in symbols { symbol is :bar_line(line) and line.starts_first_ending }
}

spec fn is_as_typed(sources: [Source], size: Int) -> Bool {
  sources.size == size
    and every at, source in sources { source.symbol == at and source.ending is none }
}

spec fn start_of(all: [Stretch], index: Int, symbols: [Symbol]) -> Int {
  all.get(index)?.sign else symbols.size
}

// Whether the symbol is in a shared start that the stretch `index` is about to be given.
spec fn is_held_back(at: Int, shared: Stretch?, all: [Stretch], index: Int) -> Bool {
  shared is some(start)
    and start.first <= at < start.end
    and all.get(index) is some(next)
    and next.line.starts_first_ending
}

// Whether the stretch is within the tune, with no note among its bar lines and no made-up ending.
spec fn is_stretch_of(stretch: Stretch, symbols: [Symbol]) -> Bool {
  stretch.sign <= stretch.first <= stretch.end <= symbols.size
    and (has_first_ending(symbols) or not stretch.line.starts_first_ending)
    and every at in stretch.sign..stretch.first { symbols[at] is not :sound(_) }
}

// Whether the stretches follow one another from the start of the tune to `end`.
spec fn are_stretches_to(end: Int, all: [Stretch], symbols: [Symbol]) -> Bool {
  (all.last()?.end else 0) == end and every index, stretch in all {
    is_stretch_of(stretch, symbols)
      and stretch.sign == if index == 0 { 0 } else { all[index - 1].end }
  }
}
