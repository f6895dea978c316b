import ./session_tunes { joy_altered, joy_in_d, joy_in_g, stranger }

// Each earlier tune has a family of its own, and they're numbered from 1.
fn family_among(earlier: [Tune], setting: Tune) -> Int? {
  var namesakes = Namesakes.new()
  for at, filed in earlier { namesakes.add(Entry { family: at + 1, tune: filed }) }
  family = namesakes.family_for(setting)
  expect namesakes.has_family_for(setting) == (family is not none)
  family
}

fn are_same_title(first: Str, second: Str) -> Bool {
  family_among([Tune { ..joy_in_d, title: first }], Tune { ..joy_in_g, title: second }) == 1
}

expect are_same_title(
  "Sí Bheag",
  each("Sí Bheag", "SÍ BHEAG", " sí bheag\u{a0}", "Si\u{301} Bheag"),
)

expect not are_same_title("Sí Bheag", each("Si Bheag", "Sí  Bheag", "Sí Bheag 2", "Sí"))
expect are_same_title("Untitled Reel", "untitled reel")

test "a tune with no title matches nothing" {
  title = each("Untitled", " UNTITLED ", "", " ")
  expect not are_same_title(title, title)
}

test "the title and the likeness have to be the same tune's" {
  var namesakes = Namesakes.new([
    Entry { family: 1, tune: Tune { ..stranger, title: "Joy" } },
    Entry { family: 1, tune: Tune { ..joy_in_d, title: "Payday" } },
  ])
  expect namesakes.family_for(joy_in_g) is none
}

test "the closest namesake wins, and in a tie the first" {
  expect family_among([joy_altered], joy_in_g) == 1
  expect family_among([stranger, joy_altered, joy_in_d], joy_in_g) == 3
  expect family_among([joy_altered, joy_in_d, joy_in_g], joy_in_g) == 2
  expect family_among([Tune { ..joy_in_d, title: "Payday" }, joy_altered], joy_in_g) == 2
}

test "a tune that's too short or unreadable isn't a setting, even of itself" {
  faulty = each(Tune { ..joy_in_d, notes: "AFDF AFDF|A2d2 d2cB|" }, Tune { ..joy_in_d, key: "H" })
  expect family_among([faulty, joy_in_d], faulty) is none
  expect family_among([faulty, joy_in_d], joy_in_g) == 2
}
