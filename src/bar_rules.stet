// What's proved about the verdicts. The terms are defined again here, apart from the code.
part of bar_check

spec fn is_short(bars: [Bar], full: Fraction, at: Int) -> Bool {
  0 <= at < bars.size
    and bars[at].count.length.top * full.bottom < full.top * bars[at].count.length.bottom
}

spec fn is_long(bars: [Bar], full: Fraction, at: Int) -> Bool {
  0 <= at < bars.size
    and bars[at].count.length.top * full.bottom > full.top * bars[at].count.length.bottom
}

spec fn has_part_line_after(bars: [Bar], at: Int) -> Bool {
  0 <= at < bars.size
    and bars[at].closing is some(line)
    and (line.is_double or line.is_final or line.starts_repeat or line.ends_repeat)
}

spec fn is_first_of_part(bars: [Bar], at: Int) -> Bool {
  at == 0
    or (has_part_line_after(bars, at - 1)
      and bars[at - 1].closing is some(line)
      and not line.starts_ending)
}

// A short bar that opens a part and doesn't also close it. What comes before it is nothing, a whole
// bar, a :| or the short last bar of a longer part.
spec fn is_short_opening(bars: [Bar], full: Fraction, at: Int) -> Bool {
  is_short(bars, full, at)
    and is_first_of_part(bars, at)
    and (bars[at].closing is some(line) and not line.ends_repeat and not line.is_final)
    and (not is_short(bars, full, at - 1)
      or (bars[at - 1].closing is some(before) and before.ends_repeat)
      or (not is_first_of_part(bars, at - 1) and not is_short(bars, full, at - 2)))
}

pub proof fn a_lead_in_is_no_mistake(bars: [Bar], full: Fraction, at: Size) {
  require is_short_opening(bars, full, at)

  claim verdicts(bars, full)[at] is :lead_in
}

pub proof fn a_bar_may_complete_the_next_lead_in(bars: [Bar], full: Fraction, at: Size) {
  require is_short(bars, full, at) and is_short_opening(bars, full, at + 1)
  require full.is_sum(bars[at + 1].count.length, bars[at].count.length)

  claim not verdicts(bars, full)[at].is_mistake
}

pub proof fn a_part_may_complete_its_own_lead_in(
  bars: [Bar],
  full: Fraction,
  first: Size,
  last: Size,
) {
  require first < last and is_short_opening(bars, full, first) and is_short(bars, full, last)
  require every at in first + 1..last + 1 { not is_first_of_part(bars, at) }
  require has_part_line_after(bars, last) or last == bars.size - 1
  require full.is_sum(bars[first].count.length, bars[last].count.length)

  claim not verdicts(bars, full)[last].is_mistake
}

// The rest say that allowing for lead-ins doesn't hide real mistakes.

// The bar before the last of a part is left out only if a |: follows, as in G6|ef|:g8.
pub proof fn a_short_bar_inside_a_part_is_a_mistake(bars: [Bar], full: Fraction, at: Size) {
  require is_short(bars, full, at) and at + 1 < bars.size and bars[at].closing is not none
  require not is_first_of_part(bars, at) and not has_part_line_after(bars, at)
  require not (bars[at + 1].closing is some(line) and line.starts_repeat)

  claim verdicts(bars, full)[at] is :too_short
}

pub proof fn a_completing_bar_makes_an_exact_whole(bars: [Bar], full: Fraction, at: Size) {
  require at < bars.size

  claim if verdicts(bars, full)[at] is :completing {
    any other in 0..bars.size {
      is_short(bars, full, other) and full.is_sum(bars[other].count.length, bars[at].count.length)
    }
  }
}
