# Fiddle Tune Notebook

A full-screen editor for fiddle tunes in letter notation. It counts each bar as you type, and tells
you when your collection already holds the tune, in any key.

    stet build
    tmp/main tunes.json

The collection is kept in the file that you name, which is made if it isn't there.

To try it, type this, press Ctrl-S, give it a title, and press Ctrl-S and then `n`:

    FG|AFDF AFDF|A2d2 d2cB|AFDF AFDF|G2E2 E2|]

Press Ctrl-N, and type the same tune a fourth higher. It's recognized in the third bar.

    Bc|dBGB dBGB|d2{a}g2 g2fe|dBGB (3ded GB|=c2A2 A2|]

| Key | What it does |
|-|-|
| Tab, Shift-Tab | Moves among the title, key, meter, unit, notes, relatives and comparison |
| Ctrl-S | Files the tune as new or as a variant, or saves a correction |
| Ctrl-N | Starts another tune |
| Ctrl-O | Lists the collection, to open or remove a tune |
| Ctrl-T | Rewrites the tune in another key |
| F1 | Explains the notation and the marks on the screen |
| Ctrl-Q | Quits, after asking about a tune that isn't filed |

Several windows can share one file. A window catches up with the others' new tunes, corrections and
removals at Ctrl-N, Ctrl-O and Ctrl-S. Typing doesn't look at the file, so a tune that another window
has just filed isn't recognized until you press one of those. If the file is missing or can't be
read, the window keeps the tunes that it has.

## The notation
It's the everyday part of ABC, without header lines or chord names. A key is written as `G`, `Bb`,
`F#m`, `Ador` or `Dmix`. The unit is the length of a plain letter.

| Write | For |
|-|-|
| `G,` `C` `c` `c'` | Octaves. `C` is middle C. |
| `^F` `_B` `=c` | Sharp, flat and natural |
| `A2` `A/` `A3/2` `z2` | Lengths, and a rest |
| `(3ABc` `A>B` `A<B` `A-A` | A triplet (or 2 to 9 notes), dotted pairs and a tie |
| `{ga}B` `[DA]` | Grace notes, and a double stop |
| `\|` `\|\|` `\|]` | A bar line, the end of a part, and the end of the tune |
| `\|:` `:\|` `::` `\|1` `:\|2` | Repeats and endings |
| `( ) ~ . u v` `% …` | Slurs, ornaments, bowings and comments, which are kept but not counted |

## How bars are checked
A part starts at the beginning, and after a double bar or a repeat sign. A short bar there is a
lead-in. So is one just before the `|:` or `||` that opens a part, if the bar before it, or the end
of that part or repeat, completes it. A part's last bar may be short if it makes a whole bar with
that part's lead-in, the next part's, or the one that a repeat or the end of the tune goes back to.
The bar that you're typing isn't a mistake until it's too long.

Write `||` where a part starts, unless it has a repeat sign. A new line doesn't start one, so two
short bars with a single bar line between them are both pointed out.

The endings may start inside a bar, as in `|:g8|g6|1 ef:|2 ga||`. A short stretch just before `|1` or
`[1` is a shared start if it and the first ending's notes, up to their first bar line, come to no
more than a bar. The tune then reads as if that were written at the head of each ending, here as
`|:g8|1 g6ef:|2 g6ga||`. Your text stays as you typed it.

## How relatives are found
The strong beats are each half of the bar in a reel or a polka, each group of three in a jig, and
the first beat in a waltz. The editor takes the intervals between the notes on them, ignoring
octaves, and lays passages of yours against each saved tune wherever they fit best. Five intervals
in a row are enough at first, and a longer tune needs more. One shared part of eight bars is enough
in a reel or a jig.

So a tune of fewer than six strong notes is too short to be recognized. You're told when you file or
correct one, and Ctrl-O marks it "too short". A tune whose key, meter or unit can't be read, as may
happen to a recovered draft, is marked "unreadable", and isn't found until you mend that.

## What's proved
The proofs start from the tune's symbols, key and meter. Reading those from the text, and working
out a meter's bar length and a key's sharps and flats, are only tested.

- **Endings.** Writing out the shared starts loses no note, and leaves a tune with no first ending
  just as it is. Which stretches are shared, and where they go, are only tested, against invented
  tunes with their endings in full. The next four points are about the tune once it's written out.
- **Counting.** Each note is counted once, in its own bar, at exactly the length that its number,
  its tuplet and any `>` or `<` give it, or else it's reported as uncountable. A bar's count is the
  exact sum. That ordinary notes are never reported is only tested.
- **Bar lines.** Bar lines with no notes between them act as one, with all the signs of each.
- **Lead-ins.** A short bar that opens a part is a lead-in. So is one just before a part's sign, if
  the bar before it completes it, or if that part has no lead-in of its own and the last bar of the
  part or its repeat does. NOTES.md lists the exceptions, such as a bar that follows a lead-in. A
  part's last bar is no mistake if it completes that part's lead-in, the next part's, or the one
  that its repeat or the end of the tune goes back to.
- **Mistakes.** A bar that's too long is always a mistake. So is a finished short one, unless it's
  such a lead-in, or ends a part and exactly completes another bar that is one. Each wrong bar gets
  a remark, and the only other mistakes are slips in the notation. The remarks' wording and their
  place in the text, and the questions about long lead-ins, are only tested.
- **Keys.** A tune that's written note for note in another key has the same verdicts and intervals,
  in every meter, and the search sees only the intervals. That includes double stops, and
  accidentals that carry through a bar or a tie. Ctrl-T moves each note in just that way, or
  refuses. Its direction and its new text are only tested. So are spelling a note differently (`^F`
  for `_G`) and which beats are the strong ones, on invented tunes in random keys and meters.
- **Grace notes.** Adding them between any two symbols changes no count, verdict or strong note.
- **Recognizing.** If what's typed has the same intervals as a saved tune's first six or more strong
  notes, the search of the notebook finds that tune. A saved tune counts as too short or unreadable
  just when it is. Finding variants, leaving out strangers, showing those warnings, keeping the list
  on the screen up to date, and the comparison bar by bar are only tested.
- **Filing.** A change to the notebook adds, replaces or removes just the one tune. Reading and
  writing the file are only tested, including with failing disks, power cuts, a deleted file and
  several windows at once. So is saving a draft after Ctrl-C or a signal.
- **Catching up.** It never changes the draft, and never writes a file. Which tunes the window then
  has is only tested.

The screen and its keys are only tested. With 10,000 tunes of 32 bars, a search takes about a tenth
of a second, and starting or filing about half a second. So does catching up with a file that has
changed, but if it hasn't, that takes about a hundredth of a second.
