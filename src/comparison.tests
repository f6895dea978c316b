import ./matching
import ./session_tunes { kesh, kesh_in_a }
import ./tune { Tune }

fn with_kesh(typed: Tune) -> Comparison {
  (mine, theirs) = (typed.read(), kesh.read())
  compare(mine, theirs, matching.best_match(mine.intervals, theirs.intervals).passages)
}

// For each bar, the numbers of the saved bars, and then = or x for each strong note.
fn Comparison.summary(self) -> Text {
  @rows
    .map(row => {
      marks = row.pairs.map(pair => if pair.is_same { "=" } else { "x" })
      "{row.saved_bars.map(bar => "{bar + 1}").join(",")}{marks.join("")}"
    })
    .join(" ")
}

test "only the notes that were changed are marked" {
  compared = with_kesh(kesh_in_a)
  expect compared.shift == 2
  expect compared.summary()
    == "1== 2== 3== 4=x 5== 6== 7== 8== 9== 10== 11== 12== 13x= 14== 15== 16=="
}

test "a tune that starts with the second part is shown beside that part" {
  notes = "BAB dBd|ege dBA|BAB dBG|ABA AGA|G3 GAB|A3 ABd|edd gdd|edB dBA|"
  expect with_kesh(Tune { ..kesh, notes }).summary() == "9== 10== 11== 12== 1== 2== 3== 4=="
}

test "bars beyond the saved tune's start have nothing beside them" {
  notes = "^c3 ^d3|G3 GAB|A3 ABd|edd gdd|edB dBA|"
  expect with_kesh(Tune { ..kesh, notes }).summary() == "xx 1== 2== 3== 4=="
}

test "a long bar is shown beside two short ones" {
  notes = "G3 GAB A3 ABd|edd gdd edB dBA|"
  expect with_kesh(Tune { key: "G", meter: "12/8", notes }).summary() == "1,2==== 3,4===="
}

// Its last three bars move just as the Kesh's do, but a tone higher.
test "a passage that only has the same shape isn't marked as the same" {
  notes = "{kesh.notes.lines()[0]} f3 e3|a3 b3|^c'3 a3|"
  compared = with_kesh(Tune { ..kesh, notes })
  expect compared.shift == 0
  expect compared.summary() == "1== 2== 3== 4== 5== 6== 7== 8== 14xx 15xx 16xx"
}
