import ./matching
import ./notation { Note }
import ./session_tunes { kesh, kesh_in_a }
import ./tune { Tune }

fn with_kesh(typed: Tune) -> Comparison {
  (mine, theirs) = (typed.read(), kesh.read())
  compare(mine, theirs, matching.best_match(mine.intervals, theirs.intervals).passages)
}

// For each bar, the numbers of the saved bars, and then = or x for each strong note.
fn Comparison.summary(self) -> Text {
  @rows
    .map(row => {
      marks = row.pairs.map(pair => if pair.is_same { "=" } else { "x" })
      "{row.saved_bars.map(bar => "{bar + 1}").join(",")}{marks.join("")}"
    })
    .join(" ")
}

test "only the notes that were changed are marked" {
  compared = with_kesh(kesh_in_a)
  expect compared.shift == 2
  expect compared.summary()
    == "1== 2== 3== 4=x 5== 6== 7== 8== 9== 10== 11== 12== 13x= 14== 15== 16=="
}

test "a tune that starts with the second part is shown beside that part" {
  notes = "BAB dBd|ege dBA|BAB dBG|ABA AGA|G3 GAB|A3 ABd|edd gdd|edB dBA|"
  expect with_kesh(Tune { ..kesh, notes }).summary() == "9== 10== 11== 12== 1== 2== 3== 4=="
}

test "bars beyond the saved tune's start have nothing beside them" {
  notes = "^c3 ^d3|G3 GAB|A3 ABd|edd gdd|edB dBA|"
  expect with_kesh(Tune { ..kesh, notes }).summary() == "xx 1== 2== 3== 4=="
}

test "a long bar is shown beside two short ones" {
  notes = "G3 GAB A3 ABd|edd gdd edB dBA|"
  expect with_kesh(Tune { key: "G", meter: "12/8", notes }).summary() == "1,2==== 3,4===="
}

// Its last three bars move just as the Kesh's do, but a tone higher.
test "a passage that only has the same shape isn't marked as the same" {
  notes = "{kesh.notes.lines()[0]} f3 e3|a3 b3|^c'3 a3|"
  compared = with_kesh(Tune { ..kesh, notes })
  expect compared.shift == 0
  expect compared.summary() == "1== 2== 3== 4== 5== 6== 7== 8== 14xx 15xx 16xx"
}

// Stretches of one saved tune, each moved by its own number of steps on the staff.
test "two notes are marked the same just when they're the stated distance apart" (
  steps: [u8; 24],
  stretches: [(u8, u8); 3],
) {
  saved_steps = steps.map(step => Int(step) % 14)
  typed_steps = stretches.flat_map(
    ((start, rise)) => saved_steps[start % 16..][..8].map(step => step + rise % 7)
  )
  (mine, theirs) = (in_c(typed_steps), in_c(saved_steps))
  passages = matching.best_match(mine.intervals, theirs.intervals).passages
  if passages.is_empty() { return }

  compared = compare(mine, theirs, passages)
  for row in compared.rows {
    for pair in row.pairs {
      height = mine.strong_notes[pair.typed].pitch.semitones()
      other = pair.saved.map(at => theirs.strong_notes[at].pitch.semitones() + compared.shift)
      expect pair.is_same == (other.map(moved => moved.floor_mod(12)) == height.floor_mod(12))
    }
  }
}

// A waltz with one note in each bar.
fn in_c(steps: [Int]) -> Reading {
  Tune {
    key: "C",
    meter: "3/4",
    notes: steps.map(step => "{Note { step }.written()}6|").join(""),
  }.read()
}

test "a few bars in another octave are the same, and don't change the distance" {
  compared = with_kesh(Tune { ..kesh, notes: "g3 gab|A,3 A,B,D|EDD GDD|EDB, DB,A,|" })
  expect compared.shift == -12 and compared.summary() == "1== 2== 3== 4=="
}
