// Finding the draft's relatives, comparing one bar by bar, and marking tunes that can't be found.
import random
import system { FakeDisk }
import ./desk { Desk, back_tab, clear_field, escape, file, filed, left, new_tune, open, pasted }
import ./drawn_tunes { DrawnTune }
import ./pitch { Key }
import ./session_tunes { kesh, kesh_in_a, soldiers_joy }
import ./tune { Tune }

with Fs, Disk, FileInfo, FileControl = FakeDisk.new()

test "a tune in another key is recognized while it's typed" {
  var desk = Desk(session_tunes.all)
  desk.type_heading(kesh_in_a)
  expect desk.press("E|:A3 ABc|B3 Bce|").contains("Relatives appear")
  screen = desk.press("fee aee|fec BcB|A3 ABc|BcB Bce|")
  expect screen.contains("The Kesh, in G") and screen.contains("a tone higher")
  expect screen.contains(" 9/11") and screen.contains(" 4 fec BcB              =x  4 edB dBA")
}

test "a tune whose endings start inside a bar is the same as one with them in full" {
  notes = "|:AFDF AFDF|A2d2 d2cB|AFDF AFDF|1 G2E2 E2FG:|2 G2E2 E2fg|]"
  var desk = Desk([Tune { title: "In full", notes }])
  screen = desk.press("|:dBGB dBGB|d2g2 g2fe|dBGB dBGB|=c2A2 A2|1 Bc:|2 b=c'|]")
  expect screen.contains("Counts: 8│8│8│8│8│\n") and screen.contains("No mistakes.")
  expect screen.contains(" 9/9") and screen.contains("a fourth higher")
  expect screen.count(" == ") == 5
  expect screen.contains(" 5 =c2A2 A2b=c'         ==  5 G2E2 E2fg")
}

test "correcting the key or the unit searches again" {
  var desk = Desk([kesh])
  (mistyped, fields_back, correction) =
    each((Tune { ..kesh, key: "Bb" }, 3, "G"), (Tune { ..kesh, unit: "1/4" }, 1, "1/8"))
  expect not desk.type_tune(mistyped).contains("31/31")
  expect desk.press("{back_tab.repeat(fields_back)}{clear_field}{correction}").contains("31/31")
}

test "a saved tune is shown when it's typed in another key, with grace notes" {
  (name, distance) = each(
    ("D", "at the same pitch"),
    ("Eb", "a semitone higher"),
    ("E", "a tone higher"),
    ("F", "a minor third higher"),
    ("F#", "a major third higher"),
    ("G", "a fourth higher"),
    ("Ab", "a tritone higher"),
    ("A", "a fifth higher"),
    ("Bb", "a minor sixth higher"),
    ("B", "a major sixth higher"),
    ("C", "a tone lower"),
    ("C#", "a semitone lower"),
  )
  var rng = random.new(1)
  reel_in_d = Tune {}.read()
  drawn = DrawnTune.new(edit rng, reel_in_d.meter)
  var desk =
    Desk([kesh, Tune { ..drawn.written_in(edit rng, reel_in_d.key, false), title: "Ed's" }])
  screen = desk.type_tune(drawn.written_in(edit rng, Key.read(name) else panic("it's a key"), true))
  expect screen.contains("Ed's, in D") and screen.contains(distance)
}

test "a saved tune whose heading can't be read is kept, and doesn't stop the search" {
  var desk = Desk([Tune { ..kesh, title: "Smudged", key: "H" }, kesh])
  expect desk.type_tune(kesh_in_a).contains("The Kesh, in G")
  _ = desk.press("{file}v")
  expect filed() == ["1 Smudged", "2 The Kesh", "2 Mary's Jig"]
}

test "a tune that's new has no relatives" {
  var desk = Desk([kesh])
  expect desk.type_tune(soldiers_joy).contains("None among 1 tune.")
}

test "the comparison follows the cursor" {
  var desk = Desk([kesh])
  expect desk.type_tune(kesh_in_a).contains("16 bgf g3")
  expect desk.press(left.repeat(kesh_in_a.notes.size)).contains(" 1 G3 GAB")
}

test "the comparison follows an edit that moves the bars but changes no interval" {
  var desk = Desk([kesh])
  _ = desk.type_tune(kesh)
  expect desk.press("{left.repeat(kesh.notes.size)}z6")
    .contains(" 2 G3 GAB               ==  1 G3 GAB")
}

test "a comparison that appears starts at the cursor" {
  var desk = Desk([kesh, kesh_in_a])
  expect desk.press("{open}kesh\r").contains("16 bgf g3")
}

// A waltz whose first note is that many semitones above middle C.
fn waltz_from(height: Int) -> Tune {
  names = ["C", "^C", "D", "^D", "E", "F", "^F", "G", "^G", "A", "^A", "B"]
  bars = [0, 4, 7, 2, 9, 5, 11, 0].map(rise => {
    octave = (height + rise) / 12
    "{names[(height + rise) % 12]}{"'".repeat(octave)}6|"
  })

  Tune { key: "C", meter: "3/4", notes: bars.join("") }
}

// Reads words such as "an octave and a fifth lower" as a musician would.
fn semitones_in(words: Str) -> Int {
  sizes = [
    ("a semitone", 1),
    ("a tone", 2),
    ("a minor third", 3),
    ("a major third", 4),
    ("a fourth", 5),
    ("a tritone", 6),
    ("a fifth", 7),
    ("a minor sixth", 8),
    ("a major sixth", 9),
    ("a minor seventh", 10),
    ("a major seventh", 11),
    ("an octave", 12),
    ("2 octaves", 24),
  ]
  size = sizes.sum(((name, semitones)) => semitones * words.count(name))
  size * (words.count("higher") - words.count("lower"))
}

test "the distance that's stated is the one that's played" {
  distance = each(-26..=26)
  var desk = Desk([waltz_from(26)])
  desk.session.resize((120, 24))
  desk.type_heading(waltz_from(0))
  screen = desk.press(pasted(waltz_from(26 + distance).notes))
  expect screen.contains("Yours, on the left") and semitones_in(screen) == distance
  expect screen.contains("the same pitch") == (distance == 0)
}

const scrap = Tune { title: "Scrap", notes: "AFDF AFDF|A2d2 d2cB|" }

test "she's told that a scrap is too short to be recognized, until she has added to it" {
  var desk = Desk()
  _ = desk.type_tune(scrap)
  screen = desk.press("{file}n")
  expect screen.contains("Filed as a new tune.") and screen.contains("too short to be recognized")
  expect desk.press(open).contains("too short")

  _ = desk.press(escape)
  corrected = desk.press("AFDF AFDF|{file}s")
  expect corrected.contains("Saved.") and not corrected.contains("too short")
  expect not desk.press(open).contains("too short")
}

test "a tune whose key can't be read is marked in the list, until she has mended it" {
  var desk = Desk([Tune { ..kesh, key: "H" }])
  expect desk.press(open).contains("unreadable")
  _ = desk.press("\r")
  desk.type_heading(kesh)
  expect desk.press("{file}s").contains("Saved.") and not desk.press(open).contains("unreadable")
}

// A title that's too long for any line.
const long_title =
  "The Reel That Ed Had From His Uncle, Who Had It From a Piper at the Fair of Spancil Hill"

test "however a tune is filed, she's warned just if typing it again wouldn't find it" {
  notes = ["z8|", "A4F4|d4B4|G4", "A4F4|d4B4|G4E4|", "A4F4|d4[1 B4:|2 G4|]"]
  typed = Tune { title: "Mine", notes: each(notes) }
  (keys, notice) = each(
    ("n", "Filed as a new tune."),
    ("s", "Saved."),
    ("k", "Filed as a variant"),
    ("o\r", "Filed as a variant"),
  )
  var desk = Desk([Tune { title: long_title }])
  _ = desk.press("{open}\r")
  desk.type_heading(typed)
  screen = desk.press("{pasted(typed.notes)}{file}{keys}")
  expect screen.contains(notice) and screen.contains("Ctrl-N")
  is_found = desk.press("{new_tune}{pasted(typed.notes)}").contains("Mine, in D")
  expect screen.contains("too short to be recognized") == not is_found
}

table Heading | key: Str | meter: Str | unit: Str {
  readable    | "D"      | "3/4"      | "1/8"
  bad_key     | "H"      | "3/4"      | "1/8"
  bad_meter   | "D"      | "3/"       | "1/8"
  bad_unit    | "D"      | "3/4"      | ""
}

test "the list marks just the tunes that typing them again wouldn't find, and says why" {
  (heading, bar_count) = (each(Heading.all), each(0, 5, 6))
  notes = "D6|F6|A6|G6|B6|E6|".first_bytes(3 * bar_count)
  saved = Tune {
    title: long_title,
    key: heading.key,
    meter: heading.meter,
    unit: heading.unit,
    notes,
  }

  var desk = Desk([kesh, saved])
  _ = desk.type_tune(Tune { meter: "3/4", notes })
  is_found = not desk.app.relatives.is_empty()

  lines = desk.press(open).lines().map(line => Text(line))
  marks = ["too short", "unreadable"].filter(mark => lines.any(line => line.contains(mark)))
  expect marks
    == if is_found { [] } else if heading is :readable { ["too short"] } else { ["unreadable"] }
  expect lines.all(line => line.contains("The Reel") or not marks.any(mark => line.contains(mark)))
}
