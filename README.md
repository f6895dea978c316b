# Fiddle Tune Notebook

This is a full-screen editor for someone who collects fiddle tunes and writes them in letter notation.
It counts each bar as you type, and tells you when your collection already holds the tune, in any key.
You then file what you typed as a new tune, or as a variant. A tune and its variants make a family,
whose head is the one that was filed first.

## Your first tunes
Build the program, and start it with the name of a notebook. It makes the file if it isn't there.

    stet build
    tmp/main tunes.json

The editor starts in D and 4/4, where a plain letter is an eighth note. Type these notes:

    FG|AFDF AFDF|A2d2 d2cB|AFDF AFDF|G2E2 E2|]

Press Ctrl-S, which asks for a title, and type `Joy`. Press Ctrl-S again, and then `n` to file it as a
new tune. Now press Ctrl-N, and type the same tune a fourth higher, with some ornaments:

    Bc|dBGB dBGB|d2{a}g2 g2fe|dBGB (3ded GB|=c2A2 A2|]

In the third bar, "Joy" appears under Relatives, and the two are compared bar by bar. Press Ctrl-S,
type `Payday`, and press Ctrl-S and then `v` to file it as a variant. Ctrl-O now lists "Joy" and
"Payday, a variant of Joy". Esc closes that list, and Ctrl-Q quits.

## The keys
| Key | What it does |
|-|-|
| Tab, Shift-Tab | Moves among the title, key, meter, unit, notes, relatives and comparison |
| Ctrl-S | Files the tune as new or as a variant, or saves a correction |
| Ctrl-N | Starts another tune |
| Ctrl-O | Lists the collection, to open or remove a tune |
| Ctrl-T | Rewrites the tune in another key |
| F1 | Explains the notation and the marks on the screen |
| Ctrl-Q | Quits, after asking about a tune that isn't filed |

The closest relative is selected, and Ctrl-S offers to file a variant of it. If you choose another in
the list, it stays selected wherever it moves, until you choose again, or start or open a tune. If
another window changes or removes it, the closest listed tune of its family takes its place. If
there's none, or your typing takes it off the list, the choice ends.

## The notation
The notation is the everyday part of ABC. A key is written as `G`, `Bb`, `F#m`, `Ador` or `Dmix`. The
unit is the length of a plain letter.

| Write | For |
|-|-|
| `G,` `C` `c` `c'` | Octaves. `C` is middle C. |
| `^F` `_B` `=c` | Sharp, flat and natural |
| `A2` `A/` `A3/2` `z2` | Lengths, and a rest |
| `(3ABc` `A>B` `A<B` `A-A` | A triplet (or 2 to 9 notes), dotted pairs and a tie |
| `{ga}B` `[DA]` | Grace notes, and a double stop |
| `\|` `\|\|` `\|]` | A bar line, the end of a part, and the end of the tune |
| `\|:` `:\|` `::` `\|1` `:\|2` | Repeats and endings |
| `( ) ~ . u v` `% …` | Slurs, ornaments, bowings and comments, which are kept but not counted |
| `!trill!` `T` `H` `\` | More ornaments, and a line that goes on. No space or `\|` may be inside `!…!`. |
| `"Am"` `"Fine"` | Chord names and other text, closed on the same line |
| `R:reel` `[P:B]` | Information, on a line of its own or in brackets among the notes |

Those last three are kept but not counted too. An information line starts with a letter and a colon
that no `|` or `:` follows, so `A:|` is music. Ctrl-O's preview starts after the opening ones. A tune
has one key and meter, so `K:`, `M:`, `L:` or `X:` in either form is one mistake.

Ctrl-T moves chord names, spelling each as its note would be, and leaves other text alone. A chord
name is a capital A to G with any `#` or `b`, then any of `m`, `maj`, `min`, `dim`, `aug`, `sus` and
digits, and then perhaps `/` and a bass note, as in `"F#m7/A"`.

## How bars are checked
A part starts at the beginning, and after a double bar or a repeat sign. A short bar there is a
lead-in. So is one just before the `|:` or `||` that opens a part, if the bar before it, or the end
of that part or repeat, completes it. A part's last bar may be short if it makes a whole bar with
that part's lead-in, the next part's, or the one that a repeat or the end of the tune goes back to.
The bar that you're typing isn't a mistake until it's too long.

Write `||` where a part starts, unless it has a repeat sign. A new line doesn't start one, so two
short bars with a single bar line between them are both pointed out.

The endings may start inside a bar, as in `|:g8|g6|1 ef:|2 ga||`. A short stretch just before `|1` or
`[1` is a shared start if it and the first ending's notes, up to their first bar line, come to no
more than a bar. The tune then reads as if that were written at the head of each ending, here as
`|:g8|1 g6ef:|2 g6ga||`. Your text stays as you typed it.

## How relatives are found
The strong beats are each half of the bar in a reel or a polka, each group of three in a jig, and
the first beat in a waltz. The editor takes the intervals between the notes on them, ignoring
octaves, and lays passages of the shorter tune against the longer, wherever they fit best. The editor
and an import then use the same rule, which is that **the passages have to beat luck**:

- An interval that agrees earns two points, and one that differs loses one.
- Each passage is charged for luck. Multiply the two tunes' numbers of intervals, and it's a point
  for each time that you can halve the result. That's 9 for two reels of 16 bars, and 15 at 128.
- What's left has to reach two thirds of the shorter tune's intervals, less 3. It never needs over 12.

It always takes at least what five intervals in a row would earn, which is three bars of a reel or a
jig. Fifteen in a row, or eight bars, are always enough, and so is the whole of the shorter tune.

Likeness is still a guess. Of 100,000 pairs of reels with random notes, this many were relatives:

| The shorter has | The longer has 16 bars | 32 bars | 128 bars |
|-|-|-|-|
| 3 bars | 56 | 125 | 626 |
| 4 bars | 186 | 392 | 394 |
| 8 bars | 8 | 4 | 1 |
| 16 bars or more | 0 | 0 | 0 |

In a waltz, eight bars are only seven intervals, so one shared part may not be enough in a long one.

A few bars will list some strangers in a large collection, until you type more. Against a tune of
1,000 bars, three bars match about one time in 25. Real tunes are more alike than random ones. Among
the tests' 12 session tunes, no whole tune finds another, but one pair of the 66 does when both have
their repeats written out. One tune's first four bars find a stranger too.

A tune of fewer than six strong notes is too short to be recognized. You're told when you file or
correct one, and Ctrl-O marks it "too short". A tune whose key, meter or unit can't be read, as may
happen to a recovered draft, is marked "unreadable", and isn't found until you mend that.

## The notebook's file
Several windows can share one file. A window catches up with the others' new tunes, corrections and
removals at Ctrl-N, Ctrl-O and Ctrl-S. Typing doesn't look at the file, so a tune that another window
has just filed isn't recognized until you press one of those. If the file is missing or can't be
read, the window keeps the tunes that it has.

The file is JSON. Each tune has an `id` there, to tell it from any that are identical. A file without
ids gets them when it's next saved, and after that a version of this program from before ids won't
open it.

## ABC books
You can import the tunes of a book in ABC, or export your notebook as one. This carries the two tunes
above into another notebook:

    $ tmp/main tunes.json --export book.abc
    Wrote 2 tunes.
    $ tmp/main copy.json --import book.abc
    Added: Joy
    Added: Payday
    2 added, 0 skipped.

Use one of those options at a time. Neither opens the screen. If one fails, it says why, exits with 1
and changes nothing.

### Importing
The book is UTF-8, or else Latin-1, and its lines end with LF or CR LF. In UTF-8, a byte order mark at
the start of any line is ignored, so books can be joined. A tune runs from an `X:` line to a blank line
or the next `X:`, and other text is ignored. A book with no tunes is refused.

A tune's header ends with its first `K:`. The first `T:`, `M:`, `L:` and `K:` there give its title,
meter, unit and key, trimmed and without comments. In those, `\%` is a percent sign. A missing or
blank title is "Untitled". With no `M:` the meter is 4/4, and with no `L:` the unit is 1/8, or 1/16
for a meter below 3/4. Other header lines go at the top of the notes, which are kept as written.

If a tune's header has a line such as `N:Variant of X:3`, and a tune 3 came earlier in the book, it
joins that one's family, even if you had already filed that, and the line is dropped.

Any other tune starts a family, unless it's **another setting** of an earlier tune. That takes both
the same title and a melody that the editor would list as a relative, in whatever key. It then joins
that tune's family as a variant, and its own variants follow it.

- The earlier tunes are those that you had, and those added from earlier in the book.
- Titles are compared without regard to case, or to spaces at their ends, and each tune keeps its
  own. "Untitled" matches nothing.
- If several qualify, it joins the closest, or in a tie the one that was filed first.

All the new tunes are filed at once, and it's safe to have windows open. You get a line for each
tune, and then the totals. These are the kinds of line that you may see:

    Added: Second (like First)
    Added: FIRST (1 mistake, another setting)
    Added: Untitled (1 mistake, too short)
    Added: Air (unreadable)
    Skipped: Words only (no K: line)
    Skipped: First (already filed)
    4 added, 2 skipped.

A tune is added however faulty it is. "Like" names its closest relative among the tunes that you had
before, unless it's another setting. It's already filed, and stays in its family, if you had one with
the same title, key, meter, unit and notes, apart from blank lines and spaces at the ends of lines.

### Exporting
Every tune is written in Ctrl-O's order, numbered from 1, and you're told how many. The notebook has
to exist, and the book mustn't.

Each has `X:`, `T:`, `M:` and `L:`, and for a variant an `N:` line that names its family's head. Then
come the information and comment lines that open its notes, up to any `P:`, and then `K:` and its
other lines that aren't blank. An `X:` line in the notes is written as a comment. Importing the book
into an empty notebook gives the same titles, families, counts and relatives, though a title loses
any spaces at its ends.

To keep that true, a family's head that would be taken for another setting gets the line
`N:Starts a family`. An import drops that line, and obeys it only if the notebook is empty.

## Limits that could cost you something
- If the file has been deleted or emptied, Ctrl-Q doesn't warn you that the window has the only copy.
  If an import then remakes a deleted file, the window drops its tunes when it catches up.
- Ctrl-T leaves chords such as `"Dadd9"`, `"Am7b5"`, `"G+"` and `"(D7)"` in the old key.
- A paste loses its last line break, so music that's pasted after `R:reel` becomes information.
- An import silently ignores music after a blank line, a tune whose `X:` is indented, and an `M:`
  above the first tune. It doesn't mention a doubtful lead-in.
- An import can't read lines that end with CR alone, or `K:Aaeo`, `K:Gion` or `K:G clef=treble`. One
  Latin-1 byte makes the whole book Latin-1. Books that you join need a line break between them.
- An import or export that can't print exits with 101, though its work is saved.
- "Gan Ainm" is an ordinary title, and a curly apostrophe makes a different title from a straight one.
  Ctrl-O's search minds how an accent is encoded.
- A reel that's barred in 2/4 may not be found from its setting in 4/4.

## What's proved, and what's only tested
`stet prove` checks the proofs, which cover every input, and `stet test --scripts` runs the tests.
The proofs start once a tune's notes, signs, key and meter have been read. These are only tested:

- Reading those from the text, and working out a meter's bar length and a key's sharps and flats.
- That chord names, ornaments and information lines change no count or relative.
- Reading and writing notebooks and books, including with failing disks, power cuts, a deleted file
  and several windows at once.
- The screen and its keys, and saving a draft after Ctrl-C or a signal.

Each rule below is proved, apart from what it says is only tested.

- **Endings.** Writing a shared start into each ending loses no note, and a tune with no first ending
  is left just as it is. Which stretches are shared, and where they go, are only tested. The next
  four points are about the tune with its endings written out.
- **Counting.** Each note is counted once, in its own bar, at exactly the length that its number,
  its tuplet and any `>` or `<` give it, or else it's reported as uncountable. A bar's count is the
  exact sum. That ordinary notes are never reported is only tested.
- **Bar lines.** Bar lines with no notes between them act as one, with all the signs of each.
- **Lead-ins.** A short bar that opens a part is a lead-in. So is one just before a part's sign, if
  the bar before it completes it. If that part has no lead-in of its own, the last bar of the part or
  its repeat may complete it instead. NOTES.md lists the exceptions, such as a bar that follows a
  lead-in. A part's last bar is no mistake if it completes that part's lead-in, the next part's, or
  the one that its repeat or the end of the tune goes back to.
- **Mistakes.** A bar that's too long is always pointed out, and so is a short one in the middle of a
  part. A short last bar of a part is pointed out too, unless it's a lead-in or completes one, but
  that's only tested. The only other mistakes are in the notation itself. The messages' wording and
  their place in the text, and the questions about long lead-ins, are only tested.
- **Keys.** A tune that's written note for note in another key has the same wrong bars, lead-ins and
  intervals, in every meter, and the search sees only the intervals. That includes double stops, and
  accidentals that carry through a bar or a tie. Spelling a note differently (`^F` for `_G`), and
  which beats are the strong ones, are only tested.
- **Ctrl-T.** Any note that it moves, in the melody or in a chord name, goes the same distance as the
  rest. That it moves them all, in the direction that you asked for, and writes them back correctly,
  is only tested.
- **Grace notes.** Adding them between any two notes or signs changes no count, wrong bar, lead-in or
  strong note.
- **Recognizing.** If what's typed has the same intervals as a saved tune's first six or more strong
  notes, the search finds that tune. It also does if they share 15 intervals in a row anywhere, or
  all of the shorter one's, if it has five. A saved tune counts as too short or unreadable just when
  it is. Leaving out strangers, finding other variants, and the comparison bar by bar are only tested.
- **Filing.** A change from the screen adds, replaces or removes just one tune. Each tune that's read
  from the file has an id of its own, and the change touches the one that it names, however many are
  identical. That the screen names the tune that you chose, and that a removed tune's id is never
  given to another, are only tested.
- **Choosing.** If a search lists the relative that you chose, that's the one selected. What counts
  as choosing, what ends a choice, and which tune stands in for it are only tested.
- **Catching up.** It never changes the draft, and never writes a file. Which tunes the window then
  has is only tested.
- **Importing.** An import keeps every tune that you had, and adds just those that have a `K:` line
  and aren't already filed, in order and unchanged, each with an id of its own. What counts as already
  filed, the variants' families, the printed lines and saving all or none are only tested.
- **Settings.** An imported tune joins a family only if a tune in that family both has the same title
  and is one that the search finds, rightly or not. That's proved for a book with no `N:Variant of`
  lines, and only tested for others. What counts as the same title is only tested. So is that every
  such setting does join, that it joins the closest, and that its key makes no difference.
- **Exporting.** It never replaces or removes a file. That the book reads back the same is only tested.

## Speed
With 10,000 tunes of 32 bars, a search takes about a tenth of a second, and starting or filing about
half a second. So does catching up with a file that has changed, but if it hasn't, that takes about a
hundredth of a second.

Importing that many into an empty notebook takes about a second, and so does exporting them. Each
added tune is searched for among those that you had, so if you had 10,000, its line takes a tenth of a
second to print. The tunes are all filed before the first line appears.

With five settings under each title, that import takes about two seconds. Each tune is compared with
all the earlier ones of its title, so 1,000 under a single title take about five seconds, and twice as
many four times as long. Windows can save meanwhile, and then the import starts its comparisons again.
