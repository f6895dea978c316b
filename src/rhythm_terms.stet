// The terms that the claims about rhythm use. They're defined again here, apart from the code.
part of rhythm

spec fn is_bar_line(symbols: [Symbol], at: Int) -> Bool { symbols.get(at) is some(:bar_line(_)) }

// Whether `first..end` is all that lies between two bar lines, or between one and an end of the
// tune.
spec fn is_between_lines(symbols: [Symbol], first: Int, end: Int) -> Bool {
  0 <= first <= end <= symbols.size
    and (first == 0 or is_bar_line(symbols, first - 1))
    and (end == symbols.size or is_bar_line(symbols, end))
    and every at in first..end { not is_bar_line(symbols, at) }
}

type Mark = ends_repeat | starts_repeat | double | final | starts_ending | starts_first_ending

spec fn has_mark(line: BarLine, mark: Mark) -> Bool {
  match mark {
    :ends_repeat => line.ends_repeat
    :starts_repeat => line.starts_repeat
    :double => line.is_double
    :final => line.is_final
    :starts_ending => line.starts_ending
    :starts_first_ending => line.starts_first_ending
  }
}

spec fn is_written(mark: Mark, symbols: [Symbol], first: Int, end: Int) -> Bool {
  any at in first..end {
    symbols.get(at) is some(:bar_line(line)) and has_mark(line, mark)
  }
}

// Whether the bar closes with just the marks of the bar lines between it and the symbol `next`.
spec fn closes_as_written(bar: Bar, symbols: [Symbol], next: Int) -> Bool {
  opaque
  line = bar.closing else return bar.end == symbols.size
  bar.end < next and every mark: Mark {
    has_mark(line, mark) == is_written(mark, symbols, bar.end, next)
  }
}

spec fn is_sound(symbol: Symbol) -> Bool { symbol is :sound(_) }

// The position of the last tuplet sign or bar line before `at`, or -1.
spec fn last_sign(symbols: [Symbol], at: Int) -> Int {
  claim -1 <= result < max(at, 0)

  if at <= 0 { return -1 }
  if symbols.get(at - 1) is some(:tuplet(_) | :bar_line(_)) {
    at - 1
  } else {
    last_sign(symbols, at - 1)
  }
}

// The size of the tuplet that a note there is in, or 1. A (3 covers the next three in its bar.
spec fn group_size(symbols: [Symbol], at: Int) -> Int {
  sign = last_sign(symbols, at)
  if at <= symbols.size
      and symbols.get(sign) is some(:tuplet(size))
      and symbols[sign..at].count(symbol => is_sound(symbol)) < size {
    size
  } else {
    1
  }
}

// That many notes are played in the time of this many, as the ABC standard lists them.
spec fn group_time(size: Int, meter: Meter) -> Int {
  n = if meter.signature.count >= 6 and meter.signature.count % 3 == 0 { 3 } else { 2 }
  match size {
    2 => 3
    3 => 2
    4 => 3
    5 => n
    6 => 2
    7 => n
    8 => 3
    9 => n
    else => 1
  }
}

// The position of the first symbol from `at` on, by that step, that isn't a tie or a tuplet sign.
spec fn nearest(symbols: [Symbol], at: Int, step: Int) -> Int {
  decreases if step > 0 { symbols.size - at } else { at + 1 }

  if symbols.get(at) is not some(:tie | :tuplet(_)) { return at }
  nearest(symbols, if step > 0 { at + 1 } else { at - 1 }, step)
}

// A note keeps three halves of its length at the open end of a > or a <, and one at its point.
spec fn halves_kept(symbols: [Symbol], at: Int, side: Int) -> Int {
  match symbols.get(nearest(symbols, at + side, side)) {
    some(:long_short) => 2 + side
    some(:short_long) => 2 - side
    else => 2
  }
}

// Whether the note lasts as long as its number, its tuplet and any > or < beside it say.
spec fn lasts_as_written(note: Timed, symbols: [Symbol], meter: Meter) -> Bool {
  opaque
  some(:sound(sound)) = symbols.get(note.symbol) else return false
  size = group_size(symbols, note.symbol)
  quarters = halves_kept(symbols, note.symbol, -1) * halves_kept(symbols, note.symbol, 1)
  note.length.has_value(
    sound.length.top * group_time(size, meter) * quarters,
    sound.length.bottom * size * 4,
  )
}

// Whether each of these is a note in `first..end`, at its written length, and none comes twice.
spec fn are_notes_of(
  notes: [Timed],
  symbols: [Symbol],
  first: Int,
  end: Int,
  meter: Meter,
) -> Bool {
  every at, note in notes {
    first <= note.symbol < end
      and lasts_as_written(note, symbols, meter)
      and (at == 0 or notes[at - 1].symbol < note.symbol)
  }
}

spec fn is_counted_in(count: Count, at: Int) -> Bool {
  any note in count.notes { note.symbol == at }
}

spec fn is_reported(slips: [Slip], at: Int) -> Bool {
  any slip in slips { slip.symbol == at and slip.problem is :bad_length }
}

// Whether `tuplet` is the one that's open just before the symbol `at`.
spec fn is_open_at(tuplet: OpenTuplet?, symbols: [Symbol], at: Int, meter: Meter) -> Bool {
  sign = last_sign(symbols, at)
  some(:tuplet(size)) = symbols.get(sign) else return tuplet is none
  at <= symbols.size
    and tuplet is some(open)
    and open.scale.top == group_time(size, meter)
    and open.scale.bottom == size
    and open.notes_left == max(size - symbols[sign..at].count(symbol => is_sound(symbol)), 0)
}

proof fn scaling_twice(once: Fraction, twice: Fraction, top: Int, bottom: Int, scale: Fraction) {
  require once.has_value(top, bottom)
  require twice.has_value(once.top * scale.top, once.bottom * scale.bottom)

  claim twice.has_value(top * scale.top, bottom * scale.bottom)
}
