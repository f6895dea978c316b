// Decides which bars are the wrong length, allowing for lead-ins and the bars that complete them.
import ./fraction { Fraction }
import ./notation { BarLine }
import ./rhythm { Bar }

part bar_terms, bar_rules

pub table Verdict | is_mistake: Bool {
  full            | false
  lead_in         | false
  completing      | false  // a short bar that makes a whole one with a lead-in
  unfinished      | false  // a short bar that's still being typed
  too_short       | true
  too_long        | true
}

// `full` is the length of a whole bar.
pub fn verdicts(bars: [Bar], full: Fraction) -> List<Verdict> {
  claim never panics
  claim result.size == bars.size
  claim every at, found in result {
    (found is :too_long) == is_long(bars, full, at)
      and (found is :full) == not (is_short(bars, full, at) or is_long(bars, full, at))
  }

  is_lead_in = find_lead_ins(bars, full)
  List.filled_by(bars.size, at => verdict(bars, full, is_lead_in, at))
}

fn verdict(bars: [Bar], full: Fraction, is_lead_in: [Bool], at: Size) -> Verdict {
  length = bars[at].count.length
  if length.equals(full) { return :full }
  if full.is_below(length) { return :too_long }
  if bars[at].closing is none { return :unfinished }
  if is_lead_in[at] { return :lead_in }
  if lead_ins_completed_by(bars, full, is_lead_in, at).is_empty() {
    :too_short
  } else {
    :completing
  }
}

// Lead-ins of over half a bar that nothing completes. They may be whole bars with a note left out.
// One that would itself complete another is in doubt too, as G7 is in D|G8|G7||g8|g|].
pub fn doubtful_lead_ins(bars: [Bar], full: Fraction) -> List<Size> {
  is_lead_in = find_lead_ins(bars, full)
  var long = List<Size>(), completed = Set<Size>()
  for at, bar in bars {
    match verdict(bars, full, is_lead_in, at) {
      :lead_in => if is_over_half(bar.count.length, full) { long.push(at) }
      :completing => completed.extend(lead_ins_completed_by(bars, full, is_lead_in, at))
      :full | :unfinished | :too_short | :too_long => {}
    }
  }

  long.filter(
    at => not completed.has(at) or not lead_ins_completed_by(bars, full, is_lead_in, at).is_empty()
  )
}

fn is_over_half(length: Fraction, full: Fraction) -> Bool {
  2 * length.top * full.bottom > full.top * length.bottom
}

// The line after the bar. One that isn't typed yet may turn out to be plain.
fn line_after(bar: Bar) -> BarLine { bar.closing else BarLine {} }

// A second ending comes after a repeat sign, but belongs to the part before it.
fn starts_part(bars: [Bar], at: Size) -> Bool {
  if at == 0 { return true }
  line = line_after(bars[at - 1])
  line.divides_parts() and not line.starts_ending
}

// Whether a :| further on would send the player back to this bar.
fn starts_repeat(bars: [Bar], at: Size) -> Bool {
  if at == 0 { return true }
  line = line_after(bars[at - 1])
  line.is_repeat_sign() and not line.starts_ending
}

fn make_a_whole(bars: [Bar], full: Fraction, a: Size, b: Size) -> Bool {
  claim result == fill_a_bar(bars, full, a, b)

  fraction.add_up_to(bars[a].count.length, bars[b].count.length, full)
}

fn is_under_full(bar: Bar, full: Fraction) -> Bool { bar.count.length.is_below(full) }

fn could_lead_in(bar: Bar, full: Fraction) -> Bool {
  line = line_after(bar)
  is_under_full(bar, full) and not line.ends_repeat and not line.is_final
}

// Whether a short bar stands just before the sign that opens a part, as in G6|ef|:g8. A double bar
// with nothing after it may be the end of the tune.
fn stands_before_part(bars: [Bar], full: Fraction, at: Size) -> Bool {
  require at < bars.size

  claim result == is_before_sign(bars, full, at)

  line = line_after(bars[at])
  could_lead_in(bars[at], full)
    and (line.starts_repeat or (line.is_double and at + 1 < bars.size))
    and not line.starts_ending
    and not (at > 0 and line_after(bars[at - 1]).starts_ending)
}

// Whether such a bar makes a whole with the one before it.
fn is_split_off(bars: [Bar], full: Fraction, at: Size) -> Bool {
  require 0 < at < bars.size

  claim result == is_rest_of_split_bar(bars, full, at)

  stands_before_part(bars, full, at)
    and is_under_full(bars[at - 1], full)
    and make_a_whole(bars, full, at, at - 1)
}

// Whether each bar is a lead-in.
fn find_lead_ins(bars: [Bar], full: Fraction) -> List<Bool> {
  claim result.size == bars.size and marks_the_lead_ins(bars, full, result)

  var is_lead_in = List<Bool>()
  for at in 0..bars.size { is_lead_in.push(leads_in(bars, full, is_lead_in, at)) }

  is_lead_in
}

// `is_lead_in` has the answers for the bars before this one.
fn leads_in(bars: [Bar], full: Fraction, is_lead_in: [Bool], at: Size) -> Bool {
  require at < bars.size and is_lead_in.size == at

  claim result == fits_lead_in(bars, full, is_lead_in, at)

  // A lead-in leads into a whole bar, so in D|:GAB| the second bar isn't another.
  if not could_lead_in(bars[at], full) or (at > 0 and is_lead_in[at - 1]) { return false }
  if starts_part(bars, at) { return true }

  // Before a part's sign it looks just like a last bar with notes left out, so it's a lead-in only
  // if another bar completes it.
  if not stands_before_part(bars, full, at) { return false }
  if is_split_off(bars, full, at) { return true }

  next_part_has_one = at + 1 < bars.size and could_lead_in(bars[at + 1], full)
  not next_part_has_one and is_completed_later(bars, full, at)
}

// Whether the part that starts after that bar, or a repeat that goes back there, ends with a bar
// that completes it.
fn is_completed_later(bars: [Bar], full: Fraction, lead_in: Size) -> Bool {
  require lead_in < bars.size and starts_part(bars, lead_in + 1)

  claim result
    == any at in lead_in + 1..bars.size { completes_across_sign(bars, full, at, lead_in) }

  var is_same_part = true, is_same_repeat = starts_repeat(bars, lead_in + 1)
  for at in lead_in + 1..bars.size {
    invariant is_same_part == is_in_part(bars, lead_in + 1, at)
    invariant is_same_repeat == is_in_repeat(bars, lead_in + 1, at)
    invariant every earlier in lead_in + 1..at {
      not completes_across_sign(bars, full, earlier, lead_in)
    }

    if bars[at].closing is some(line)
        and make_a_whole(bars, full, lead_in, at)
        and not is_split_off(bars, full, at) {
      ends_part =
        line.divides_parts() or at + 1 == bars.size or stands_before_part(bars, full, at + 1)
      if (is_same_part and ends_part) or (is_same_repeat and line.ends_repeat) { return true }
    }

    is_same_part = is_same_part and not starts_part(bars, at + 1)
    is_same_repeat = is_same_repeat and not starts_repeat(bars, at + 1)
    if not is_same_part and not is_same_repeat { return false }
  }

  false
}

fn start_of_part(bars: [Bar], at: Size) -> Size {
  require at < bars.size

  claim is_in_part(bars, result, at)

  var start = at
  while not starts_part(bars, start) { start -= 1 }
  start
}

fn start_of_repeat(bars: [Bar], at: Size) -> Size {
  require at < bars.size

  claim is_in_repeat(bars, result, at)

  var start = at
  while not starts_repeat(bars, start) { start -= 1 }
  start
}

// Only the last bar of a part can complete a lead-in. That may be the next part's, its own part's,
// the one that its repeat goes back to, or at the very end the tune's first.
fn lead_ins_completed_by(bars: [Bar], full: Fraction, is_lead_in: [Bool], at: Size) -> List<Size> {
  require at < bars.size and is_lead_in.size == bars.size

  claim every lead_in in result { completes(bars, full, is_lead_in, at, lead_in) }
  claim every lead_in in 0..bars.size {
    if completes(bars, full, is_lead_in, at, lead_in) { result.has(lead_in) }
  }

  line = line_after(bars[at])
  is_last = at + 1 == bars.size
  var lead_ins = List<Size>()
  if not is_last and is_lead_in[at + 1] {
    lead_ins.push(at + 1)
  } else if not is_last and not line.divides_parts() {
    return []
  }

  lead_ins.extend(lead_in_to(is_lead_in, start_of_part(bars, at)))
  if line.ends_repeat {
    lead_ins.extend(lead_in_to(is_lead_in, start_of_repeat(bars, at)))
  }

  if is_last { lead_ins.extend(lead_in_to(is_lead_in, 0)) }
  lead_ins.filter(lead_in => make_a_whole(bars, full, lead_in, at))
}

// The lead-in of a part that starts at that bar, which is written inside the part or just before.
fn lead_in_to(is_lead_in: [Bool], start: Size) -> List<Size> {
  require start < is_lead_in.size

  claim every at in result {
    at < is_lead_in.size and is_lead_in[at] and start - 1 <= at <= start
  }

  claim if is_lead_in[start] { result.has(start) }
  claim if start > 0 and is_lead_in[start - 1] { result.has(start - 1) }

  var lead_ins = List<Size>()
  if start > 0 and is_lead_in[start - 1] { lead_ins.push(start - 1) }
  if is_lead_in[start] { lead_ins.push(start) }
  lead_ins
}
