// Measures how alike two tunes are, from their intervals alone.
//
// Passages of the typed tune are laid against the saved one, each wherever it fits best. So it
// doesn't matter which part is typed first, or whether a repeat is written out.
import ./outline { Interval }

// Unrelated tunes share about one interval in eight, and variants about two in three. These points
// roughly follow those odds. The cost of a passage keeps the smallest chance fragments out.
const points_if_same = 2
const points_if_different = -1
const passage_cost = 4

// `size` intervals in a row, which start at `typed` in one tune and at `saved` in the other.
pub data Passage { typed: Size, saved: Size, size: Size }

// The passages are in the typed tune's order, and don't overlap there.
pub data Match { score: Int, passages: List<Passage> }

// The best score for the typed intervals up to some point, and the last passage that earns it.
data Best { score: Int, passage: Passage? }

// The best score with a passage that's still going on, and the typed interval where that started.
data Lane { score: Int, start: Size }

spec fn is_opening_of(typed: [Interval], saved: [Interval]) -> Bool {
  typed.size <= saved.size and every at in 0..typed.size { typed[at] == saved[at] }
}

// This ranks the relatives and lines them up. It can't tell them from strangers, since chance
// scraps of a long tune add up.
pub fn best_match(typed: [Interval], saved: [Interval]) -> Match {
  claim if is_opening_of(typed, saved) { result.score >= 2 * typed.size - 4 }

  // There's a lane for each way to slide one tune along the other. A passage stays in its lane.
  // They start below any fresh score, so that each begins a passage when it's first crossed.
  var lanes = List.filled(typed.size + saved.size + 1, Lane { score: -passage_cost - 1, start: 0 })
  var best = Best { score: 0, passage: none }, best_before: List<Best> = [best]
  for at, interval in typed {
    invariant lanes.size == typed.size + saved.size + 1 and best.score >= 0
    invariant if is_opening_of(typed, saved) and at > 0 {
      min(lanes[typed.size].score, best.score) >= 2 * at - 4
    }

    first = typed.size - at
    edit crossed = lanes[first..first + saved.size]
    top = extend(edit crossed, saved, interval, Lane {
      score: best.score - passage_cost,
      start: at,
    })

    // Where a phrase comes twice in the saved tune, the earlier one wins.
    if top > best.score {
      position =
        crossed.find_where(lane => lane.score == top) else panic("a lane has the top score")
      start = crossed[position].start
      passage = Passage { typed: start, saved: position - (at - start), size: at + 1 - start }
      best = Best { score: top, passage }
    }

    best_before.push(best)
  }

  Match { score: best.score, passages: passages_behind(best_before) }
}

// Lays one more typed interval against every saved one. Each lane goes on with its passage, or
// starts a `fresh` one if that's better. Returns the top score. A search spends its time here.
fn extend(edit lanes: [Lane], saved: [Interval], interval: Interval, fresh: Lane) -> Int {
  require lanes.size == saved.size

  claim every at, lane in lanes {
    lane.score <= result
      and if saved[at] == interval { lane.score == max((old lanes)[at].score, fresh.score) + 2 }
  }

  var top = 0
  for position, edit lane in lanes {
    lane.start = if lane.score < fresh.score { fresh.start } else { lane.start }
    lane.score = max(lane.score, fresh.score)
      + if saved[position] == interval { points_if_same } else { points_if_different }
    top = max(top, lane.score)
  }

  top
}

fn passages_behind(best_before: [Best]) -> List<Passage> {
  var passages = List<Passage>(), end = best_before.size - 1
  while best_before[end].passage is some(passage) {
    passages.push(passage)
    end = passage.typed
  }

  passages.reverse()
  passages
}

// The shortest passage that counts, which is three bars of a reel or a jig.
pub const min_intervals = 5

// This many in a row always count. It's one part of eight bars in a reel or a jig.
const part_intervals = 15

// The shorter tune is laid against the longer, so that a scrap can't be counted again and again.
// Which of them was typed makes no difference.
pub fn is_relative(typed: [Interval], saved: [Interval]) -> Bool {
  claim if share_enough(typed, saved) { result }

  is_shorter = if typed.size == saved.size { typed <= saved } else { typed.size < saved.size }
  if is_shorter { is_found_in(typed, saved) } else { is_found_in(saved, typed) }
}

// Scores passages as `best_match` does, except that each costs what luck alone might earn it.
// That's about a point more each time the number of places to try is doubled.
fn is_found_in(shorter: [Interval], longer: [Interval]) -> Bool {
  require shorter.size <= longer.size

  claim if share_enough(shorter, longer) { result }

  if shorter.size < min_intervals { return false }
  luck = (shorter.size * longer.size).bit_width() - 1
  needed = points_needed(shorter.size, luck)

  // The first passage's cost is in what's needed, so it starts from nothing.
  var lanes = List.filled(shorter.size + longer.size, Lane { score: 0, start: 0 }), best = 0
  for at, interval in shorter {
    // Intervals that agree in a row earn their points, whether they're still going on or not.
    invariant every start in 0..at {
      every other in 0..longer.size {
        if agree(shorter, start, longer, other, at - start) {
          lanes[shorter.size - start + other].score >= 2 * (at - start)
        }
      }
    }

    invariant every start in 0..=at - min(shorter.size, 15) {
      every other in 0..longer.size {
        not agree(shorter, start, longer, other, min(shorter.size, 15))
      }
    }

    first = shorter.size - at
    fresh = Lane { score: max(best - luck, 0), start: at }
    best = max(best, extend(edit lanes[first..first + longer.size], longer, interval, fresh))
    if best >= needed { return true }
  }

  false
}

// A longer tune has to beat luck by more.
fn points_needed(shorter_size: Size, luck: Int) -> Int {
  require shorter_size >= min_intervals

  margin = min(2 * shorter_size / 3 - 3, 12)
  always_enough = min(shorter_size, part_intervals) * points_if_same
  (luck + margin).clamp(min_intervals * points_if_same, always_enough)
}

// Somewhere they have 15 intervals in a row in common, or all of the shorter tune if it has five.
pub spec fn share_enough(one: [Interval], other: [Interval]) -> Bool {
  size = min(min(one.size, other.size), 15)
  size >= 5 and any at in 0..one.size {
    any other_at in 0..other.size { agree(one, at, other, other_at, size) }
  }
}

spec fn agree(one: [Interval], at: Int, other: [Interval], other_at: Int, size: Int) -> Bool {
  0 <= at
    and at + size <= one.size
    and 0 <= other_at
    and other_at + size <= other.size
    and every offset in 0..size { one[at + offset] == other[other_at + offset] }
}

// `index` is the saved tune's position, and `same` is how many typed intervals agree with it.
pub data Relative { index: Size, score: Int, same: Int, passages: List<Passage> }

// Returns every likely relative, the closest first.
pub fn relatives(typed: [Interval], collection: [List<Interval>]) -> List<Relative> {
  // A saved tune is always found from six or more of its opening strong notes.
  claim every index, saved in collection {
    if typed.size >= 5 and is_opening_of(typed, saved) {
      result.any(relative => relative.index == index)
    }
  }

  claim every index, saved in collection {
    if share_enough(typed, saved) { result.any(relative => relative.index == index) }
  }

  claim every relative in result {
    relative.index < collection.size and is_relative(typed, collection[relative.index])
  }

  claim every index, saved in collection {
    if is_relative(typed, saved) { result.any(relative => relative.index == index) }
  }

  var found = List<Relative>()
  for index, saved in collection {
    if not is_relative(typed, saved) { continue }
    best = best_match(typed, saved)
    same = best.passages.sum(passage => same_count(typed, saved, passage))
    found.push(Relative { index, score: best.score, same, passages: best.passages })
  }

  found.sort_by(relative => -relative.score)
  found
}

fn same_count(typed: [Interval], saved: [Interval], passage: Passage) -> Int {
  var count = 0
  for offset in 0..passage.size {
    if typed[passage.typed + offset] == saved[passage.saved + offset] { count += 1 }
  }

  count
}
