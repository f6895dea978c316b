// Divides symbols into bars, and works out when each note starts. Pitches play no part in it.
import ./fraction { Fraction }
import ./meter { Meter }
import ./notation { BarLine, Problem, Symbol, TupletSize }

part rhythm_terms

// A note or a rest, `start` into its bar. `symbol` is its position among the tune's symbols.
pub data Timed { symbol: Size, start: Fraction, length: Fraction }

// The notes of one bar, and their total length.
pub type Count {
  pub readonly notes: List<Timed> = [],
  pub readonly length: Fraction = fraction.zero,
}
  // The count starts at nothing, and each note adds exactly its own length to it.
  claim count_before(@notes, @length, 0).top == 0
  claim every at, note in @notes {
    count_before(@notes, @length, at + 1).is_sum(note.start, note.length)
  }

spec fn count_before(notes: [Timed], total: Fraction, at: Int) -> Fraction {
  if 0 <= at < notes.size { notes[at].start } else { total }
}

// Returns false, having changed nothing, if the total can't be held exactly.
fn Count.add(edit self, symbol: Size, length: Fraction) -> Bool {
  total = @length.plus(length) else return false
  @notes.push(Timed { symbol, start: @length, length })
  @length = total
  true
}

// `closing` is none while the bar is still being typed. Its symbols are `first..end`.
pub data Bar { count: Count, closing: BarLine?, first: Size, end: Size }

// A problem with the symbol at that position.
pub data Slip { problem: Problem, symbol: Size }

pub data Rhythm { bars: List<Bar> = [], slips: List<Slip> = [] }

pub fn read(symbols: [Symbol], meter: Meter) -> Rhythm {
  // The bars are what lies between the bar lines, in order, and no line's marks are lost.
  claim every bar in result.bars { is_between_lines(symbols, bar.first, bar.end) }
  claim every at in 1..result.bars.size {
    result.bars[at - 1].end < result.bars[at].first
      and closes_as_written(result.bars[at - 1], symbols, result.bars[at].first)
  }

  claim if result.bars.last() is some(bar) { closes_as_written(bar, symbols, symbols.size) }

  // Every note is counted once, in its own bar and at its written length, or else it's reported.
  claim every bar in result.bars {
    bar.count.notes.size > 0 and are_notes_of(bar.count.notes, symbols, bar.first, bar.end, meter)
  }

  claim every at, symbol in symbols {
    if is_sound(symbol) {
      is_reported(result.slips, at) or any bar in result.bars { is_counted_in(bar.count, at) }
    }
  }

  var rhythm = Rhythm {}, first = 0
  for at, symbol in symbols {
    invariant if rhythm.bars.last() is some(bar) {
      bar.closing is not none and bar.end < first and closes_as_written(bar, symbols, first)
    }

    invariant every done in 0..first {
      if is_sound(symbols[done]) {
        is_reported(rhythm.slips, done) or any bar in rhythm.bars { is_counted_in(bar.count, done) }
      }
    }

    :bar_line(line) = symbol else continue
    count = count_bar(symbols, first, at, meter, edit rhythm.slips)
    if count.notes.is_empty() {
      // Bar lines with no notes between them, as at a line break, act as one.
      if edit rhythm.bars.last() is some(previous) {
        previous.closing = previous.closing.map(closing => closing.merged_with(line))
      }
    } else {
      rhythm.bars.push(Bar { count, closing: line, first, end: at })
    }

    first = at + 1
  }

  count = count_bar(symbols, first, symbols.size, meter, edit rhythm.slips)
  if not count.notes.is_empty() {
    rhythm.bars.push(Bar { count, closing: none, first, end: symbols.size })
  }

  rhythm
}

fn count_bar(
  symbols: [Symbol],
  first: Size,
  end: Size,
  meter: Meter,
  edit slips: List<Slip>,
) -> Count {
  proved require is_between_lines(symbols, first, end)

  claim are_notes_of(result.notes, symbols, first, end, meter)
  claim every at in first..end {
    if is_sound(symbols[at]) { is_counted_in(result, at) or is_reported(slips, at) }
  }

  claim (old slips).is_prefix_of(slips)

  var count = Count {}, tuplet: OpenTuplet? = none
  is_closed = end < symbols.size
  for at in first..end {
    invariant is_open_at(tuplet, symbols, at, meter)
    invariant are_notes_of(count.notes, symbols, first, at, meter)
    invariant every done in first..at {
      if is_sound(symbols[done]) { is_counted_in(count, done) or is_reported(slips, done) }
    }

    match symbols[at] {
      :sound(sound) => {
        scale = take_from(edit tuplet)
        if played_length(symbols, at, sound.length, scale) is not some(length)
            or not count.add(at, length) {
          slips.push(Slip { problem: :bad_length, symbol: at })
        }
      }
      :tuplet(size) => {
        report_unfinished(tuplet, edit slips)
        tuplet = OpenTuplet { symbol: at, scale: tuplet_scale(size, meter), notes_left: size }
      }
      :long_short | :short_long => {
        is_being_typed = at + 1 == symbols.size
        if not is_between_notes(symbols, at) and not is_being_typed {
          slips.push(Slip { problem: :unpaired_dotting, symbol: at })
        }
      }
      :tie | :grace_notes | :bar_line(_) => {}
    }
  }

  if is_closed { report_unfinished(tuplet, edit slips) }
  count
}

// The length of the note at `at`, given what its tuplet multiplies that by.
fn played_length(symbols: [Symbol], at: Size, written: Fraction, scale: Fraction) -> Fraction? {
  spec quarters = halves_kept(symbols, at, -1) * halves_kept(symbols, at, 1)
  claim if result is some(length) {
    length.has_value(written.top * scale.top * quarters, written.bottom * scale.bottom * 4)
  }

  (before, after) = (dotting_before(symbols, at), dotting_after(symbols, at))
  grouped = try written.times(scale)
  partly = try grouped.times(before)
  length = try partly.times(after)
  proof scaling_twice(
    partly,
    length,
    written.top * scale.top * before.top,
    written.bottom * scale.bottom * before.bottom,
    after,
  )
  length
}

type OpenTuplet { symbol: Size, scale: Fraction, notes_left: Size }

// A triplet is three notes in the time of two, and the others follow ABC's table.
fn tuplet_scale(size: TupletSize, meter: Meter) -> Fraction {
  time = match size {
    3 | 6 => 2
    2 | 4 | 8 => 3
    else => if meter.is_compound() { 3 } else { 2 }
  }

  Fraction { top: time, bottom: size }
}

// Returns what the next note's length is multiplied by, and counts it as one of the tuplet's.
fn take_from(edit tuplet: OpenTuplet?) -> Fraction {
  edit open = tuplet else return fraction.one
  if open.notes_left == 0 { return fraction.one }
  open.notes_left -= 1
  open.scale
}

fn report_unfinished(tuplet: OpenTuplet?, edit slips: List<Slip>) {
  if tuplet is some(open) and open.notes_left > 0 {
    slips.push(Slip { problem: :unfinished_tuplet, symbol: open.symbol })
  }
}

const dotted = Fraction { top: 3, bottom: 2 }
const halved = Fraction { top: 1, bottom: 2 }

// The symbol before (-1) or after (1) the one at `at`, looking past ties and tuplet signs.
fn neighbor(symbols: [Symbol], at: Size, direction: Int) -> read Symbol? {
  require direction.abs() == 1

  claim result == symbols.get(nearest(symbols, at + direction, direction))

  var next = at + direction
  while symbols.get(next) is some(:tie | :tuplet(_)) { next += direction }

  symbols.get(next)
}

fn is_between_notes(symbols: [Symbol], at: Size) -> Bool {
  neighbor(symbols, at, -1) is some(:sound(_)) and neighbor(symbols, at, 1) is some(:sound(_))
}

// What a > or a < before the note at `at` multiplies its length by.
fn dotting_before(symbols: [Symbol], at: Size) -> Fraction {
  match neighbor(symbols, at, -1) {
    some(:long_short) => halved
    some(:short_long) => dotted
    else => fraction.one
  }
}

// The same for one that comes after it.
fn dotting_after(symbols: [Symbol], at: Size) -> Fraction {
  match neighbor(symbols, at, 1) {
    some(:long_short) => dotted
    some(:short_long) => halved
    else => fraction.one
  }
}
