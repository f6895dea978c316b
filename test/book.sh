#!/bin/sh
# Carries a lifetime's collection in and out of a book, then one far longer tune than any real one,
# then pairs of strangers that share a title, and then a book with several settings of each tune.
set -eu

# Prints a book of $1 invented tunes of $2 bars, in the form that an export has.
invented_book() {
  awk -v tunes="$1" -v bars="$2" 'BEGIN {
    srand(1)
    for (tune = 1; tune <= tunes; tune++) {
      if (tune > 1) print ""
      printf "X:%d\nT:Reel %05d\nM:4/4\nL:1/8\nR:reel\nK:D\n", tune, tune
      for (bar = 1; bar <= bars; bar++) {
        printf "\"Am\""
        for (note = 0; note < 8; note++) printf "%s", substr("DEFGABcdefga", int(rand() * 12) + 1, 1)
        printf (bar % 4 == 0 ? "|\n" : "|")
      }
    }
  }'
}

expect_line() {
  grep -qxF "$1" printed || { echo "expected: $1"; tail -n 3 printed; exit 1; }
}

carry() {
  rm -f tunes.json out.abc
  invented_book "$1" "$2" > book.abc
  "$PROGRAM" tunes.json --import book.abc > printed
  expect_line "Added: Reel 00001"
  expect_line "$1 added, 0 skipped."

  "$PROGRAM" tunes.json --export out.abc > printed
  cmp book.abc out.abc
  "$PROGRAM" tunes.json --import out.abc > printed
  expect_line "0 added, $1 skipped."

  invented_book 1 "$2" | sed 's/^T:.*/T:Again/' > again.abc
  "$PROGRAM" tunes.json --import again.abc > printed
  expect_line "Added: Again (like Reel 00001)"
}

carry 10000 32
carry 1 5000

for bars in 16 32 64 128; do
  invented_book 1000 "$bars" | awk '/^T:/ { $0 = "T:Pair " int(n / 2); n++ } { print }' > pairs.abc
  "$PROGRAM" "pairs$bars.json" --import pairs.abc > printed
  expect_line "1000 added, 0 skipped."
  joined=$(grep -cF "(another setting)" printed || true)
  [ "$joined" -le 5 ] || { echo "$joined of 500 pairs of $bars bars were joined"; exit 1; }
done

# Prints five settings each of 2,000 invented tunes of 32 bars, with a tune's settings far apart. They
# are in five keys, and each has one bar of its own.
settings_book() {
  awk 'BEGIN {
    for (setting = 0; setting < 5; setting++) for (tune = 1; tune <= 2000; tune++) {
      srand(tune)
      printf "X:%d\nT:Reel %05d\nK:%s\n", 2000 * setting + tune, tune, substr("CDEFG", setting + 1, 1)
      for (bar = 0; bar < 32; bar++) {
        for (note = 0; note < 8; note++) {
          printf "%s", substr("CDEFGABcdefgab", int(rand() * 9) + 1 + setting + (bar == setting), 1)
        }
        printf "|"
      }
      printf "\n\n"
    }
  }'
}

settings_book > settings.abc
"$PROGRAM" settings.json --import settings.abc > printed
expect_line "10000 added, 0 skipped."
[ "$(grep -cF "(another setting)" printed)" = 8000 ]
"$PROGRAM" settings.json --export families.abc > printed
[ "$(grep -c "^N:Variant of" families.abc)" = 8000 ]
