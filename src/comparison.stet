// Lays a relative beside the typed tune, bar by bar.
import ./matching { Passage }
import ./tune { Reading }

// A typed strong note and its counterpart, by their positions. They're the same if they're the
// comparison's `shift` apart, in any octave. There's no counterpart beyond either end of the saved
// tune.
pub data Pair { typed: Size, saved: Size?, is_same: Bool }

// A typed bar, and the saved bars that its counterparts are in. There can be several if the two
// tunes are barred differently.
pub data Row { bar: Size, pairs: List<Pair>, saved_bars: List<Size> }

// `shift` is how many semitones higher the typed tune is. A bar with no strong note has no row.
pub data Comparison { shift: Int, rows: List<Row> }

pub fn compare(typed: Reading, saved: Reading, passages: [Passage]) -> Comparison {
  longest = passages.max_by(passage => passage.size) else panic("a relative has a passage")
  shift = usual_shift(typed, saved, longest)
  var rows = List<Row>()
  for pairs in pair_up(typed, saved, passages, shift)
      .chunks_by(pair => typed.strong_notes[pair.typed].bar) {
    var saved_bars = pairs.filter_map(pair => pair.saved.map(at => saved.strong_notes[at].bar))
    saved_bars.dedup()
    rows.push(Row { bar: typed.strong_notes[pairs[0].typed].bar, pairs, saved_bars })
  }

  Comparison { shift, rows }
}

// Each passage carries on until the next one starts, and the first also reaches back to the start,
// so bars that differ are still shown beside the ones that they replace.
fn pair_up(typed: Reading, saved: Reading, passages: [Passage], shift: Int) -> List<Pair> {
  var pairs = List<Pair>()
  for index, passage in passages {
    end = passages.get(index + 1)?.typed else typed.strong_notes.size
    for at in pairs.size..end {
      other = at - passage.typed + passage.saved
      pairs.push(
        if 0 <= other < saved.strong_notes.size {
          is_same = (shift_at(typed, at, saved, other) - shift) % 12 == 0
          Pair { typed: at, saved: other, is_same }
        } else {
          Pair { typed: at, saved: none, is_same: false }
        }
      )
    }
  }

  pairs
}

fn shift_at(typed: Reading, at: Size, saved: Reading, other: Size) -> Int {
  typed.strong_notes[at].pitch.semitones() - saved.strong_notes[other].pitch.semitones()
}

// The distance between the tunes at most of the passage's notes. The octave is settled last, so
// that a phrase which is dropped by one doesn't split the vote.
fn usual_shift(typed: Reading, saved: Reading, passage: Passage) -> Int {
  shifts = List.filled_by(
    passage.size + 1,
    offset => shift_at(typed, passage.typed + offset, saved, passage.saved + offset),
  )
  in_any_octave = largest_group(shifts, shift => shift.floor_mod(12))
  largest_group(in_any_octave, shift => shift)[0]
}

fn largest_group(shifts: [Int], key: fn(Int) -> Int) -> List<Int> {
  shifts.group_by(key).values().max_by(group => group.size) else panic("a passage has notes")
}
