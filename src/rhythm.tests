import ./meter { Signature }
import ./notation
import ./session_tunes { jig, reel }

fn rhythm_of(text: Str, meter: Meter = reel) -> Rhythm {
  read(notation.read(text).tokens.map(token => token.symbol), meter)
}

fn lengths(text: Str, meter: Meter = reel) -> List<Text> {
  rhythm_of(text, meter).bars.map(bar => bar.count.length.counted())
}

fn problems(text: Str) -> List<Problem> { rhythm_of(text).slips.map(slip => slip.problem) }

expect lengths("D|GABc d2z2|[DF]4 A3/2B/ c-c|e/f/g") == ["1", "8", "8", "2"]

test "triplets are counted exactly" {
  expect lengths("(3ABc (3def (3gfe (3dcB|(3A2B2c2 d4|(3ABc d|(3AB") == ["8", "8", "3", "1 1/3"]
  expect lengths("A/3B/3c/3 ".repeat(8)) == ["8"]
}

expect lengths("(2AB (4ABcd|(5ABcde", jig) == ["6", "3"]
expect lengths("(5ABcde") == ["2"]

test "each tuplet takes the time that ABC gives it, and the note after it is plain" {
  (size, in_simple_time, in_compound_time) =
    each((2, 3, 3), (3, 2, 2), (4, 3, 3), (5, 2, 3), (6, 2, 2), (7, 2, 3), (8, 3, 3), (9, 2, 3))
  count = each(2, 3, 4, 6, 7, 9, 12)
  meter = Meter { signature: Signature { count, value: :eighth }, unit: :eighth }
  time = if count is 6 | 9 | 12 { in_compound_time } else { in_simple_time }
  expect lengths("({size}{"A".repeat(size)}B", meter) == ["{time + 1}"]
}

test "> and < move half of one note's time to the other" {
  starts = rhythm_of("A>B c<d e>-e f2>g2").bars[0].count.notes.map(note => note.start.counted())
  expect starts == ["0", "1 1/2", "2", "2 1/2", "4", "5 1/2", "6", "9"]
}

test "bar lines with nothing between them are one" {
  bars = rhythm_of("|: A8 :|\n|: B8 |\n[1 c").bars
  both = BarLine { ends_repeat: true, starts_repeat: true }
  first_ending = BarLine { starts_ending: true, starts_first_ending: true }
  expect bars.map(bar => bar.closing) == [some(both), some(first_ending), none]
}

test "a plain bar line on either side of another takes nothing from it" {
  sign = each("||", "|]", "|:", ":|", "|1")
  alone = rhythm_of("A{sign} B").bars[0].closing
  expect alone != BarLine {}
  expect rhythm_of(each("A{sign}\n|B", "A|\n{sign} B")).bars[0].closing == alone
}

test "a triplet or a dotted pair can't cross a bar line, but may be half typed" {
  expect problems(each("(3AB|c", "(3AB(3cde")) == [:unfinished_tuplet]
  expect lengths("(3AB|c") == ["1 1/3", "1"]
  expect problems(each("A>|B", "|>B")) == [:unpaired_dotting]
  expect problems(each("(3AB", "A>")).is_empty()
}

expect problems("A/2147483647 B/2147483646") == [:bad_length]

table Figure | text: Str    | twelfths: Int {
  plain      | "A"          | 12
  half       | "B/"         | 6
  quarter    | "c//"        | 3
  third      | "d/3"        | 4
  dotted     | "e3/2"       | 18
  rest       | "z2"         | 24
  triplet    | "(3ABc"      | 24
  slow       | "(3A2z2c2"   | 48
  fast       | "(3A/B/c/"   | 12
  snap       | "A<B"        | 24
  uneven     | "A2>B"       | 42
  chain      | "A>B<c"      | 39
  swung      | "(3A>B2c"    | 28
  into_group | "A>(3Bcd"    | 38
  sextuplet  | "(6ABcdef"   | 24
  octuplet   | "(8ABcdefga" | 36
  stop       | "[D2F]3/2"   | 36
}

test "a bar's length is the sum of its figures" (first: Figure, others: List<Figure>) {
  figures = [first] + others
  [bar] = rhythm_of(figures.map(figure => figure.text).join(" ")).bars else panic("one bar")
  expect bar.count.length.equals(Fraction {
    top: figures.sum(figure => figure.twelfths),
    bottom: 12,
  })
}
