#!/bin/sh
# Carries a lifetime's collection in and out of a book, and then one far longer tune than any real one.
set -eu

# Prints a book of $1 invented tunes of $2 bars, in the form that an export has.
invented_book() {
  awk -v tunes="$1" -v bars="$2" 'BEGIN {
    srand(1)
    for (tune = 1; tune <= tunes; tune++) {
      if (tune > 1) print ""
      printf "X:%d\nT:Reel %05d\nM:4/4\nL:1/8\nR:reel\nK:D\n", tune, tune
      for (bar = 1; bar <= bars; bar++) {
        printf "\"Am\""
        for (note = 0; note < 8; note++) printf "%s", substr("DEFGABcdefga", int(rand() * 12) + 1, 1)
        printf (bar % 4 == 0 ? "|\n" : "|")
      }
    }
  }'
}

expect_line() {
  grep -qxF "$1" printed || { echo "expected: $1"; tail -n 3 printed; exit 1; }
}

carry() {
  rm -f tunes.json out.abc
  invented_book "$1" "$2" > book.abc
  "$PROGRAM" tunes.json --import book.abc > printed
  expect_line "Added: Reel 00001"
  expect_line "$1 added, 0 skipped."

  "$PROGRAM" tunes.json --export out.abc > printed
  cmp book.abc out.abc
  "$PROGRAM" tunes.json --import out.abc > printed
  expect_line "0 added, $1 skipped."

  invented_book 1 "$2" | sed 's/^T:.*/T:Again/' > again.abc
  "$PROGRAM" tunes.json --import again.abc > printed
  expect_line "Added: Again (like Reel 00001)"
}

carry 10000 32
carry 1 5000
