import random
import ./session_tunes { cooleys, kesh, kesh_in_a, morrisons, written_out }
import ./tune { Tune }

fn titles_found(typed: Tune) -> List<Text> {
  saved = session_tunes.all
  found = relatives(typed.read().intervals, saved.map(each => each.read().intervals))
  found.map(relative => saved[relative.index].title)
}

test "each session tune has no mistakes, and finds only itself" {
  for typed in session_tunes.all {
    expect typed.read().remarks.is_empty()
    expect titles_found(typed) == [typed.title]
  }
}

expect titles_found(kesh_in_a) == ["The Kesh"]

test "a tune is recognized in its third bar" {
  expect titles_found(Tune { ..kesh_in_a, notes: "A3 ABc|B3 Bce|fee" }).is_empty()
  expect titles_found(Tune { ..kesh_in_a, notes: "A3 ABc|B3 Bce|fee a" }) == ["The Kesh"]
}

test "the parts may come in any order, and repeats may be written out" {
  [first, second] = kesh.notes.lines() else panic("it has two parts")
  notes = each("{second}", "{second}{first}", "{first}{first}{second}{second}")
  expect titles_found(Tune { ..kesh, notes }) == ["The Kesh"]
}

test "The Kesh is found alone from any of these, however its repeats were filed" {
  [first, second] = kesh.notes.lines() else panic("it has two parts")
  typed = each(
    Tune { ..kesh_in_a, notes: "A3 ABc|B3 Bce|fee a" },
    Tune { ..kesh, notes: second },
    Tune { ..kesh, notes: "{second}{first}" },
    written_out(kesh),
    kesh_in_a,
  )
  saved = each([kesh, cooleys, morrisons], [written_out(kesh), written_out(cooleys), morrisons])
  found = relatives(typed.read().intervals, saved.map(each => each.read().intervals))
  expect found.map(relative => relative.index) == [0]
}

test "parts of only eight strong notes may come in any order too" {
  parts: List<Text> = [
    "D6|F6|A6|G6|B6|E6|A6|D6||",
    "d6|c6|A6|f6|e6|B6|c6|e6||",
    "G6|G6|d6|E6|F6|c6|B6|A6||",
  ]
  (typed, saved) = each(
    ([1, 0][..], [0, 1][..]),
    ([1, 1, 0, 0][..], [0, 1][..]),
    ([1, 0][..], [0, 0, 1, 1][..]),
    ([2, 1, 0][..], [0, 1, 2][..]),
  )
  [mine, theirs] = [typed, saved].map(
    order => Tune { meter: "3/4", notes: order.map(at => parts[at]).join("") }.read().intervals
  ) else panic("there are two")
  expect is_relative(mine, theirs)
}

test "one shared part is enough" {
  notes = "{kesh.notes.lines()[0]} |:c3 F3|c3 _B3|E3 ^c3|G3 _e3|c3 F3|c3 _B3|E3 ^c3|G6:|"
  expect titles_found(Tune { ..kesh, notes }) == ["The Kesh"]
}

test "a jig is found from its slide, whose bars are twice as long" {
  notes = "G3 GAB A3 ABd|edd gdd edB dBA|G3 GAB A3 ABd|edd gdd BAF G3|"
  expect titles_found(Tune { key: "G", meter: "12/8", notes }) == ["The Kesh"]
}

test "the closest relative comes first" {
  found = relatives(kesh.read().intervals, [kesh_in_a.read().intervals, [], kesh.read().intervals])
  expect found.map(relative => relative.index) == [2, 0] and found[0].same == 31
}

test "a long tune is a relative if it shares twelve intervals in a row, but not eleven" {
  shared_count = each(11, 12)
  typed = List.filled_by(63, at => Interval(if at < shared_count { 1 } else { 2 }))
  saved = List.filled_by(63, at => Interval(if at < shared_count { 1 } else { 3 }))
  expect relatives(typed, [saved]).is_empty() == (shared_count == 11)
}

// The best score, found by trying every way to choose the passages.
fn score_by_trying_all(typed: [Interval], saved: [Interval]) -> Int {
  if typed.is_empty() { return 0 }
  var best = score_by_trying_all(typed[1..], saved)
  for size in 1..=min(typed.size, saved.size) {
    rest = score_by_trying_all(typed[size..], saved)
    for start in 0..=saved.size - size {
      best = max(best, rest + passage_score(typed[..size], saved[start..start + size]))
    }
  }

  best
}

fn passage_score(typed: [Interval], saved: [Interval]) -> Int {
  var score = -4
  for at, interval in typed {
    score += if interval == saved[at] { 2 } else { -1 }
  }

  score
}

// With so few intervals, long passages often agree.
type Few = u8 where it < 3

test "the match is the best there is, and its passages earn its score" (
  a: [Few; 10],
  b: List<Few>,
) {
  typed: List<Interval> = a.map(interval => interval)
  saved: List<Interval> = b.first_items(12).map(interval => interval)
  best = best_match(typed, saved)
  expect best.score == score_by_trying_all(typed, saved)

  var earned = 0, end = 0
  for passage in best.passages {
    expect passage.typed >= end
    end = passage.typed + passage.size
    earned += passage_score(typed[passage.typed..end], saved[passage.saved..][..passage.size])
  }

  expect earned == best.score
}

// Sixteen bars that wander by small steps, in which each part plays its opening twice.
fn invented_notes(edit rng: random.Rng) -> List<Int> {
  var steps = List<Int>(), step = 0
  for at in 0..32 {
    step = if 8 <= at % 16 < 12 { steps[at - 8] } else { (step + rng.below(7) - 3).floor_mod(7) }
    steps.push(step)
  }

  steps
}

fn intervals_of(steps: [Int]) -> List<Interval> {
  Tune {
    meter: "2/4",
    notes: steps.chunks(2)
      .map(bar => bar.map(step => "{Char("CDEFGAB"[step])}2").join(""))
      .join("|"),
  }.read().intervals
}

test "variants with one strong note in six changed are found, and strangers seldom are" {
  second_part_first = each(false, true)
  var rng = random.new(1), tunes = List<List<Int>>()
  for _ in 0..100 { tunes.push(invented_notes(edit rng)) }
  collection = tunes.map(steps => intervals_of(steps))

  var recognized = 0, strangers = 0
  for index, steps in tunes {
    var variant = copy steps
    for _ in 0..5 {
      at = rng.below(32)
      variant[at] = (variant[at] + 1 + rng.below(6)) % 7
    }

    if second_part_first { variant = variant[16..] + variant[..16] }
    found = relatives(intervals_of(variant), collection)
    if found.first()?.index == index { recognized += 1 }
    strangers += found.count(relative => relative.index != index)
  }

  expect recognized >= 98 and strangers <= 10
}

// The intervals of a reel whose notes are drawn at random from DEFGABcdefga.
fn random_reel(edit rng: random.Rng, bar_count: Int) -> List<Interval> {
  semitones = [2, 4, 6, 7, 9, 11, 13, 14, 16, 18, 19, 21]
  var strong = List<Int>()
  for _ in 0..2 * bar_count { strong.push(semitones[rng.below(12)]) }
  List.filled_by(strong.size - 1, at => Interval((strong[at + 1] - strong[at]).floor_mod(12)))
}

const bar_counts = [3, 4, 6, 8, 16, 32, 64, 128]

test "at most one stranger in a hundred is listed, whatever the length of either tune" {
  set_time_limit(120s)
  (typed_bars, saved_bars) = (each(bar_counts), each(bar_counts))
  var rng = random.new(1), strangers = 0
  for _ in 0..1000 {
    typed = random_reel(edit rng, typed_bars)
    strangers += relatives(typed, [random_reel(edit rng, saved_bars)]).size
  }

  expect strangers <= 10
}

test "one shared part of eight bars is enough, whatever the length of either tune" {
  var rng = random.new(1)
  shared_part = random_reel(edit rng, 8)
  typed = random_reel(edit rng, each(1, 8, 120, 1000)) + shared_part
  saved = shared_part + random_reel(edit rng, each(1, 8, 120, 1000))
  expect is_relative(typed, saved)
}

type Form = four_bars | as_played | in_full

fn intervals_as(form: Form, played: Tune) -> List<Interval> {
  match form {
    :four_bars => copy played.read().intervals[..7]
    :as_played => played.read().intervals
    :in_full => written_out(played).read().intervals
  }
}

// Real tunes are more alike than random ones. Soldier's Joy and The Swallowtail do share a long
// passage when they're written out, and that's two of these 132 pairings.
test "session tunes find themselves in any form, and seldom one another" {
  (typed_form, saved_form) = (each(Form.all), each(Form.all))
  saved = session_tunes.all.map(played => intervals_as(saved_form, played))
  var strangers = 0
  for index, played in session_tunes.all {
    found = relatives(intervals_as(typed_form, played), saved)
    expect found.any(relative => relative.index == index)
    strangers += found.size - 1
  }

  expect strangers <= 2
}

test "two tunes are relatives whichever is typed, and then have a passage to show" (
  a: List<Few>,
  b: List<Few>,
) {
  one: List<Interval> = a.map(interval => interval)
  other: List<Interval> = b.map(interval => interval)
  expect is_relative(one, other) == is_relative(other, one)
  expect relatives(one, [other]).all(relative => not relative.passages.is_empty())
}
