fn of(top: Top, bottom: Bottom) -> Fraction { Fraction { top, bottom } }

test "three thirds and ten tenths are exactly one" {
  parts: Bottom = each(3, 10)
  var total = zero
  for _ in 0..parts { total = total.plus(of(1, parts)) else panic("it's small") }
  expect total == one
}

expect of(2, 3).times(of(3, 4)) == of(1, 2)
expect of(2, 4).equals(of(1, 2)) and not of(1, 3).equals(of(333, 1000))
expect of(333, 1000).is_below(of(1, 3)) and not of(2, 6).is_below(of(1, 3))
expect add_up_to(of(2, 3), of(22, 3), of(8, 1)) and not add_up_to(one, one, one)

test "a result that can't be held is refused, and not rounded" {
  expect of(1, max_term).plus(of(1, max_term - 1)) is none
  expect of(max_term, 1).times(of(2, 1)) is none
  expect of(max_term, 2).times(of(2, max_term)) == one
}

test "a sum adds up, however large its terms are" (a: Fraction, b: Fraction) {
  if a.plus(b) is some(sum) { expect add_up_to(a, b, sum) and not sum.is_below(a) }
}

expect [zero, of(14, 2), of(2, 4), of(22, 3)].map(f => f.counted()) == ["0", "7", "1/2", "7 1/3"]
