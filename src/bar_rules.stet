// What's proved about the verdicts, in the terms of bar_terms.stet.
part of bar_check

// It may still be being typed, as ef is in G6||ef.
spec fn is_taken_as_lead_in(bars: [Bar], found: [Verdict], at: Int) -> Bool {
  found.get(at) == :lead_in or (found.get(at) == :unfinished and is_first_of_part(bars, at))
}

pub proof fn a_short_bar_that_opens_a_part_is_a_lead_in(bars: [Bar], full: Fraction, at: Size) {
  require is_first_of_part(bars, at)
    and is_short_and_leads_on(bars, full, at)
    and is_closed(bars, at)

  spec found = verdicts(bars, full)
  claim found[at] is :lead_in or found.get(at - 1) == :lead_in

  // The one short bar that ends a longer part never takes its place.
  claim if not is_first_of_part(bars, at - 1) and not is_short(bars, full, at - 2) {
    found[at] is :lead_in
  }
}

// As in G8|G6|ef||g8.
pub proof fn a_bar_may_be_split_before_a_sign(bars: [Bar], full: Fraction, at: Size) {
  require is_short(bars, full, at) and is_before_sign(bars, full, at + 1)
  require fill_a_bar(bars, full, at + 1, at)

  spec found = verdicts(bars, full)
  claim not found[at].is_mistake
  claim found[at + 1] is :lead_in or is_taken_as_lead_in(bars, found, at)
}

// As in G8|G8|ef|:g8|g6:|.
pub proof fn a_part_may_complete_the_bar_before_its_sign(
  bars: [Bar],
  full: Fraction,
  at: Size,
  last: Size,
) {
  require is_before_sign(bars, full, at) and not is_short_and_leads_on(bars, full, at + 1)
  require completes_across_sign(bars, full, last, at)

  spec found = verdicts(bars, full)
  claim found[at] is :lead_in or is_taken_as_lead_in(bars, found, at - 1)
}

pub proof fn a_bar_may_complete_the_next_lead_in(bars: [Bar], full: Fraction, at: Size) {
  require is_short(bars, full, at) and fill_a_bar(bars, full, at + 1, at)

  spec found = verdicts(bars, full)
  claim if is_taken_as_lead_in(bars, found, at + 1) { not found[at].is_mistake }
}

// That's its own part's lead-in, or the one that its repeat or the end of the tune goes back to.
pub proof fn a_part_may_complete_an_earlier_lead_in(
  bars: [Bar],
  full: Fraction,
  lead_in: Size,
  last: Size,
) {
  require is_short(bars, full, last) and completes_earlier(bars, full, last, lead_in)

  spec found = verdicts(bars, full)
  spec ends_part = is_last_of_part(bars, last) or found.get(last + 1) == :lead_in
  claim if found.get(lead_in) == :lead_in and ends_part { not found[last].is_mistake }
}

// The rest say that allowing for lead-ins doesn't hide real mistakes.

pub proof fn a_short_bar_inside_a_part_is_a_mistake(bars: [Bar], full: Fraction, at: Size) {
  require is_short(bars, full, at) and is_closed(bars, at)
  require not is_first_of_part(bars, at) and not is_last_of_part(bars, at)

  // The next part's lead-in may stand before its sign, and then this bar is the last of its part.
  spec found = verdicts(bars, full)
  claim found[at] is :too_short
    or (found[at] is :completing
      and found[at + 1] is :lead_in
      and is_before_sign(bars, full, at + 1))
}

pub proof fn a_lead_in_opens_a_part_or_is_completed(bars: [Bar], full: Fraction, at: Size) {
  spec found = verdicts(bars, full)
  claim if found.get(at) == :lead_in {
    is_short_and_leads_on(bars, full, at)
      and not is_first_of_ending(bars, at)
      and found.get(at - 1) != :lead_in
  }

  claim if found.get(at) == :lead_in and not is_first_of_part(bars, at) {
    is_before_sign(bars, full, at)
      and (is_rest_of_split_bar(bars, full, at)
        or (not is_short_and_leads_on(bars, full, at + 1)
          and any later in at + 1..bars.size { completes_across_sign(bars, full, later, at) }))
  }
}

pub proof fn a_completing_bar_ends_a_part_and_completes_a_lead_in(
  bars: [Bar],
  full: Fraction,
  at: Size,
) {
  spec found = verdicts(bars, full)
  claim if found.get(at) == :completing {
    is_last_of_part(bars, at) or found.get(at + 1) == :lead_in
  }

  claim if found.get(at) == :completing {
    any lead_in in 0..bars.size {
      lead_in != at
        and is_taken_as_lead_in(bars, found, lead_in)
        and fill_a_bar(bars, full, lead_in, at)
        and (lead_in == at + 1 or completes_earlier(bars, full, at, lead_in))
    }
  }
}
