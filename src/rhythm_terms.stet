// The terms that the claims about rhythm use. They're defined again here, apart from the code.
part of rhythm

spec fn is_bar_line(symbols: [Symbol], at: Int) -> Bool { symbols.get(at) is some(:bar_line(_)) }

// Whether `first..end` is all that lies between two bar lines, or between one and an end of the
// tune.
spec fn is_between_lines(symbols: [Symbol], first: Int, end: Int) -> Bool {
  0 <= first <= end <= symbols.size
    and (first == 0 or is_bar_line(symbols, first - 1))
    and (end == symbols.size or is_bar_line(symbols, end))
    and every at in first..end { not is_bar_line(symbols, at) }
}

type Mark = ends_repeat | starts_repeat | double | final | starts_ending

spec fn has_mark(line: BarLine, mark: Mark) -> Bool {
  match mark {
    :ends_repeat => line.ends_repeat
    :starts_repeat => line.starts_repeat
    :double => line.is_double
    :final => line.is_final
    :starts_ending => line.starts_ending
  }
}

spec fn is_written(mark: Mark, symbols: [Symbol], first: Int, end: Int) -> Bool {
  any at in first..end {
    symbols.get(at) is some(:bar_line(line)) and has_mark(line, mark)
  }
}

// Whether the bar closes with just the marks of the bar lines between it and the symbol `next`.
spec fn closes_as_written(bar: Bar, symbols: [Symbol], next: Int) -> Bool {
  opaque
  line = bar.closing else return bar.end == symbols.size
  bar.end < next and every mark: Mark {
    has_mark(line, mark) == is_written(mark, symbols, bar.end, next)
  }
}

proof fn one_line_closes(bar: Bar, symbols: [Symbol], line: BarLine) {
  require symbols.get(bar.end) == :bar_line(line) and bar.closing == line

  claim closes_as_written(bar, symbols, bar.end + 1)
}

proof fn another_line_closes(
  bar: Bar,
  merged: Bar,
  symbols: [Symbol],
  next: Size,
  at: Size,
  line: BarLine,
) {
  require closes_as_written(bar, symbols, next) and is_between_lines(symbols, next, at)
  require symbols.get(at) == :bar_line(line) and merged.end == bar.end
  require bar.closing is some(closing) and merged.closing == closing.merged_with(line)

  claim closes_as_written(merged, symbols, at + 1)

  prove every mark: Mark {
    is_written(mark, symbols, bar.end, at + 1)
      == (is_written(mark, symbols, bar.end, next) or has_mark(line, mark))
  }
}

proof fn no_more_lines_close(bar: Bar, symbols: [Symbol], next: Size) {
  require closes_as_written(bar, symbols, next) and is_between_lines(symbols, next, symbols.size)

  claim closes_as_written(bar, symbols, symbols.size)

  prove every mark: Mark {
    is_written(mark, symbols, bar.end, symbols.size) == is_written(mark, symbols, bar.end, next)
  }
}
