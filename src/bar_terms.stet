// The terms that the claims about bars use. They're defined again here, apart from the code.
part of bar_check

spec fn is_short(bars: [Bar], full: Fraction, at: Int) -> Bool {
  0 <= at < bars.size
    and bars[at].count.length.top * full.bottom < full.top * bars[at].count.length.bottom
}

spec fn is_long(bars: [Bar], full: Fraction, at: Int) -> Bool {
  0 <= at < bars.size
    and bars[at].count.length.top * full.bottom > full.top * bars[at].count.length.bottom
}

spec fn has_part_line_after(bars: [Bar], at: Int) -> Bool {
  0 <= at < bars.size
    and bars[at].closing is some(line)
    and (line.is_double or line.is_final or line.starts_repeat or line.ends_repeat)
}

spec fn is_first_of_part(bars: [Bar], at: Int) -> Bool {
  at == 0
    or (has_part_line_after(bars, at - 1)
      and bars[at - 1].closing is some(line)
      and not line.starts_ending)
}

spec fn is_first_of_repeat(bars: [Bar], at: Int) -> Bool {
  at == 0
    or (is_first_of_part(bars, at)
      and bars[at - 1].closing is some(line)
      and (line.starts_repeat or line.ends_repeat))
}

spec fn is_first_of_ending(bars: [Bar], at: Int) -> Bool {
  0 < at <= bars.size and bars[at - 1].closing is some(line) and line.starts_ending
}

spec fn is_closed(bars: [Bar], at: Int) -> Bool {
  0 <= at < bars.size and bars[at].closing is not none
}

spec fn fill_a_bar(bars: [Bar], full: Fraction, a: Int, b: Int) -> Bool {
  opaque
  0 <= a < bars.size
    and 0 <= b < bars.size
    and full.is_sum(bars[a].count.length, bars[b].count.length)
}

// A short bar that doesn't end a repeat or the tune.
spec fn is_short_and_leads_on(bars: [Bar], full: Fraction, at: Int) -> Bool {
  is_short(bars, full, at)
    and not (bars[at].closing is some(line) and (line.ends_repeat or line.is_final))
}

// A short bar just before the |: or || that opens a part.
spec fn is_before_sign(bars: [Bar], full: Fraction, at: Int) -> Bool {
  is_short_and_leads_on(bars, full, at)
    and not is_first_of_ending(bars, at)
    and is_first_of_part(bars, at + 1)
    and (at + 1 < bars.size or is_first_of_repeat(bars, at + 1))
}

// As ef is in G6|ef|:g8.
spec fn is_rest_of_split_bar(bars: [Bar], full: Fraction, at: Int) -> Bool {
  is_before_sign(bars, full, at)
    and is_short(bars, full, at - 1)
    and fill_a_bar(bars, full, at, at - 1)
}

spec fn is_in_part(bars: [Bar], first: Int, at: Int) -> Bool {
  first <= at
    and is_first_of_part(bars, first)
    and every later in first + 1..at + 1 { not is_first_of_part(bars, later) }
}

spec fn is_in_repeat(bars: [Bar], first: Int, at: Int) -> Bool {
  first <= at
    and is_first_of_repeat(bars, first)
    and every later in first + 1..at + 1 { not is_first_of_repeat(bars, later) }
}

// Whether `first` starts that bar's part, or the repeat that it ends, or the tune that it ends.
spec fn goes_back_to(bars: [Bar], at: Int, first: Int) -> Bool {
  0 <= at < bars.size
    and (is_in_part(bars, first, at)
      or (bars[at].closing is some(line) and line.ends_repeat and is_in_repeat(bars, first, at))
      or (at == bars.size - 1 and first == 0))
}

spec fn is_last_of_part(bars: [Bar], at: Int) -> Bool {
  has_part_line_after(bars, at) or at == bars.size - 1
}

// Whether the bar `at` makes a whole with the bar `lead_in`, and goes back to it or to just after.
spec fn completes_earlier(bars: [Bar], full: Fraction, at: Int, lead_in: Int) -> Bool {
  fill_a_bar(bars, full, lead_in, at)
    and (goes_back_to(bars, at, lead_in) or goes_back_to(bars, at, lead_in + 1))
}

// The same, for a bar that ends the part or repeat whose sign comes just after `lead_in`. The next
// part's lead-in may follow it.
spec fn completes_across_sign(bars: [Bar], full: Fraction, at: Int, lead_in: Int) -> Bool {
  fill_a_bar(bars, full, lead_in, at)
    and goes_back_to(bars, at, lead_in + 1)
    and is_closed(bars, at)
    and not is_rest_of_split_bar(bars, full, at)
    and (is_last_of_part(bars, at) or is_before_sign(bars, full, at + 1))
}

// Whether a bar is a lead-in, given which of the bars before it are.
spec fn fits_lead_in(bars: [Bar], full: Fraction, marks: [Bool], at: Int) -> Bool {
  opaque
  is_short_and_leads_on(bars, full, at)
    and marks.get(at - 1) != true
    and (is_first_of_part(bars, at)
      or (is_before_sign(bars, full, at)
        and (is_rest_of_split_bar(bars, full, at)
          or (not is_short_and_leads_on(bars, full, at + 1)
            and any later in at + 1..bars.size { completes_across_sign(bars, full, later, at) }))))
}

spec fn marks_the_lead_ins(bars: [Bar], full: Fraction, marks: [Bool]) -> Bool {
  every at, mark in marks { mark == fits_lead_in(bars, full, marks, at) }
}

// Whether the bar `at` is in a place to complete that lead-in, and has the length for it.
spec fn completes(bars: [Bar], full: Fraction, marks: [Bool], at: Int, lead_in: Int) -> Bool {
  marks.get(lead_in) == true
    and (is_last_of_part(bars, at) or marks.get(at + 1) == true)
    and (completes_earlier(bars, full, at, lead_in)
      or (lead_in == at + 1 and fill_a_bar(bars, full, lead_in, at)))
}
