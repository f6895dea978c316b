// Measures how alike two tunes are, from their intervals alone.
//
// Passages of one tune are laid against the other, each wherever it fits best. So it doesn't matter
// which part is typed first, or whether a repeat is written out. `best_scores` scores them, and is
// asked two questions:
// - `is_relative` tells relatives from strangers. It lays the shorter tune against the longer, and
//   charges each passage what luck alone might earn it.
// - `best_match` ranks the relatives and lines them up. It lays the typed tune against the saved
//   one, at a flat charge, so that all of a search's scores can be compared.
import ./outline { Interval }

// Unrelated tunes share about one interval in eight, and variants about two in three. These points
// roughly follow those odds.
const points_if_same = 2
const points_if_different = -1

fn points_for(one: Interval, other: Interval) -> Int {
  if one == other { points_if_same } else { points_if_different }
}

// The best score for a tune's intervals up to some point. If the last of those has raised it,
// `against` is the position in the other tune that it was laid against.
data Best { score: Int, against: Size? = none }

// Returns the best scores for none of `laid`, for its first interval, for its first two and so on,
// and stops at one that's `enough`. Each passage costs `charge`, but the first is left for the
// caller to allow for.
fn best_scores(
  laid: [Interval],
  other: [Interval],
  charge: Int,
  enough: Int = Int.max_value(),
) -> List<Best> {
  claim result.size > 0 and result[result.size - 1].score >= 0
  claim every start in 0..laid.size {
    every other_start in 0..other.size {
      every size in 0..=laid.size {
        if agree(laid, start, other, other_start, size) {
          result[result.size - 1].score >= min(2 * size, enough)
        }
      }
    }
  }

  // There's a lane for each way to slide one tune along the other, and a passage stays in its lane.
  // Each has the best score with a passage that's still going on there.
  var lanes = List.filled(laid.size + other.size, 0), best = 0
  var bests = List<Best>()
  bests.reserve(laid.size + 1)
  bests.push(Best { score: 0 })
  for at, interval in laid {
    // Intervals that agree in a row earn their points, whether they're still going on or not.
    invariant every start in 0..at {
      every other_start in 0..other.size {
        if agree(laid, start, other, other_start, at - start) {
          lanes[laid.size - start + other_start] >= 2 * (at - start)
        }
      }
    }

    invariant every start in 0..at {
      every other_start in 0..other.size {
        every size in 0..=at - start {
          if agree(laid, start, other, other_start, size) { best >= 2 * size }
        }
      }
    }

    first = laid.size - at
    edit crossed = lanes[first..first + other.size]
    top = extend(edit crossed, other, interval, fresh_score(best, charge))

    // Where a phrase comes twice in the other tune, the earlier one wins.
    against = if top > best { crossed.find(top) } else { none }
    best = max(best, top)
    bests.push(Best { score: best, against })
    if best >= enough { break }
  }

  bests
}

// What a new passage starts with. It follows the best so far, or else it's the first.
fn fresh_score(best: Int, charge: Int) -> Int { max(best - charge, 0) }

// Lays one more interval against every one of the other tune's. Each lane goes on with its passage,
// or starts a `fresh` one if that's better. Returns the top score. A search spends its time here.
fn extend(edit lanes: [Int], other: [Interval], interval: Interval, fresh: Int) -> Int {
  require lanes.size == other.size

  claim every at, lane in lanes {
    lane <= result and if other[at] == interval { lane == max((old lanes)[at], fresh) + 2 }
  }

  var top = 0
  for position, edit lane in lanes {
    lane = max(lane, fresh) + points_for(other[position], interval)
    top = max(top, lane)
  }

  top
}

// The shortest passage that counts, which is three bars of a reel or a jig.
pub const min_intervals = 5

// This many in a row always count. It's one part of eight bars in a reel or a jig.
const part_intervals = 15

// The shorter tune is laid against the longer, so that a scrap can't be counted again and again.
// Which of them was typed makes no difference.
pub fn is_relative(typed: [Interval], saved: [Interval]) -> Bool {
  claim if share_enough(typed, saved) { result }

  is_shorter = if typed.size == saved.size { typed <= saved } else { typed.size < saved.size }
  if is_shorter { beats_luck(typed, saved) } else { beats_luck(saved, typed) }
}

// Luck earns a passage about a point more each time the number of places to try is doubled.
fn beats_luck(shorter: [Interval], longer: [Interval]) -> Bool {
  require shorter.size <= longer.size

  claim if share_enough(shorter, longer) { result }

  if shorter.size < min_intervals { return false }
  luck = (shorter.size * longer.size).bit_width() - 1
  needed = points_needed(shorter.size, luck)
  for best in best_scores(shorter, longer, charge: luck, enough: needed) {
    if best.score >= needed { return true }
  }

  false
}

// The first passage's charge for luck, and a margin above that. The margin's three numbers are a
// compromise between finding variants and listing strangers. matching.tests measures both, and
// README.md has the rates.
fn points_needed(shorter_size: Size, luck: Int) -> Int {
  require shorter_size >= min_intervals

  // A variant earns about a point for each interval, so asking for two thirds leaves some slack.
  // Taking 3 off leaves no margin at five intervals, where a few bars need all that they can earn.
  // It stops at 12, so that one shared part can still be enough in a long tune.
  margin = min(2 * shorter_size / 3 - 3, 12)
  always_enough = min(shorter_size, part_intervals) * points_if_same
  (luck + margin).clamp(min_intervals * points_if_same, always_enough)
}

// This keeps the smallest chance fragments out of a comparison.
const flat_charge = 4

// `size` intervals in a row, which start at `typed` in one tune and at `saved` in the other.
pub data Passage { typed: Size, saved: Size, size: Size }

// The passages are in the typed tune's order, and don't overlap there.
pub data Match { score: Int, passages: List<Passage> }

// This can't tell relatives from strangers, since chance scraps of a long tune add up.
pub fn best_match(typed: [Interval], saved: [Interval]) -> Match {
  claim if is_opening_of(typed, saved) { result.score >= 2 * typed.size - 4 }

  bests = best_scores(typed, saved, charge: flat_charge)
  var passages = List<Passage>(), end = typed.size
  while bests[end].score > flat_charge {
    if bests[end].against is some(last) {
      size = last_passage_size(typed[..end], saved[..last + 1], bests)
      passages.push(Passage { typed: end - size, saved: last + 1 - size, size })
      end -= size
    } else {
      end -= 1
    }
  }

  passages.reverse()
  Match { score: max(bests[bests.size - 1].score - flat_charge, 0), passages }
}

// The best score for `typed` has a last passage that runs to the end of both of these. If it could
// have started at several places, this takes the earliest.
fn last_passage_size(typed: [Interval], saved: [Interval], bests: [Best]) -> Size {
  var longest: Size? = none, earned = 0
  for size in 1..=min(typed.size, saved.size) {
    start = typed.size - size
    earned += points_for(typed[start], saved[saved.size - size])
    if fresh_score(bests[start].score, flat_charge) + earned == bests[typed.size].score {
      longest = size
    }
  }

  longest else panic("a passage earned the score")
}

// `index` is the saved tune's position, and `same` is how many typed intervals agree with it.
pub data Relative { index: Size, score: Int, same: Int, passages: List<Passage> }

// Returns every likely relative, the closest first.
pub fn relatives(typed: [Interval], collection: [List<Interval>]) -> List<Relative> {
  claim every index, saved in collection {
    if share_enough(typed, saved) { result.any(relative => relative.index == index) }
  }

  claim every relative in result {
    relative.index < collection.size and is_relative(typed, collection[relative.index])
  }

  claim every index, saved in collection {
    if is_relative(typed, saved) { result.any(relative => relative.index == index) }
  }

  var found = List<Relative>()
  for index, saved in collection {
    if not is_relative(typed, saved) { continue }
    best = best_match(typed, saved)
    same = best.passages.sum(passage => same_count(typed, saved, passage))
    found.push(Relative { index, score: best.score, same, passages: best.passages })
  }

  found.sort_by(relative => -relative.score)
  found
}

fn same_count(typed: [Interval], saved: [Interval], passage: Passage) -> Int {
  var count = 0
  for offset in 0..passage.size {
    if typed[passage.typed + offset] == saved[passage.saved + offset] { count += 1 }
  }

  count
}

// The terms that the claims use.

spec fn is_opening_of(typed: [Interval], saved: [Interval]) -> Bool {
  typed.size <= saved.size and every at in 0..typed.size { typed[at] == saved[at] }
}

// Somewhere they have 15 intervals in a row in common, or all of the shorter tune if it has five.
pub spec fn share_enough(one: [Interval], other: [Interval]) -> Bool {
  size = min(min(one.size, other.size), 15)
  size >= 5 and any at in 0..one.size {
    any other_at in 0..other.size { agree(one, at, other, other_at, size) }
  }
}

spec fn agree(one: [Interval], at: Int, other: [Interval], other_at: Int, size: Int) -> Bool {
  0 <= at
    and at + size <= one.size
    and 0 <= other_at
    and other_at + size <= other.size
    and every offset in 0..size { one[at + offset] == other[other_at + offset] }
}
