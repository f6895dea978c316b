# Reviews
Bugs 1 to 5 have been mended. The owner has settled the questions below: the program stays as it is.

## 2027-01-08, at 6d58053
I ran the built program, with its screen in a terminal. I tried the bugs and gaps below, and these,
which were all right:
- 22 layouts of lead-ins, endings and triplets. Ctrl-T, pasting, a screen of one cell, and Ctrl-C.
- 150 notebooks of 200 tunes with jumbled notes and odd titles, through an export and an import.
- A notebook that's cut short, empty or behind a link, a book from a pipe, six imports at once, and a
  book of 10,000 tunes.

### Bugs
**1. Unrelated tunes are relatives if they're long enough, so a title alone makes a family.** Import
this into a new notebook. It's The Kesh, a jig, and Cooley's, a reel, with their repeats written out.

    X:1
    T:Gan Ainm
    M:6/8
    K:G
    G3 GAB|A3 ABd|edd gdd|edB dBA|GAG GAB|ABA ABd|edd gdd|BAF G3||
    G3 GAB|A3 ABd|edd gdd|edB dBA|GAG GAB|ABA ABd|edd gdd|BAF G3||
    BAB dBd|ege dBA|BAB dBG|ABA AGA|BAB dBd|ege dBd|gfg aga|bgf g3||
    BAB dBd|ege dBA|BAB dBG|ABA AGA|BAB dBd|ege dBd|gfg aga|bgf g3|]

    X:2
    T:Gan Ainm
    K:Edor
    D2|EBBA B2EB|B2AB dBAG|FDAD BDAD|FDAD dAFD|EBBA B2EB|B2AB defg|afec dBAF|DEFD E2||
    D2|EBBA B2EB|B2AB dBAG|FDAD BDAD|FDAD dAFD|EBBA B2EB|B2AB defg|afec dBAF|DEFD E2||
    gf|eBB2 efge|eBB2 gedB|A2FA DAFA|A2FA defg|eBB2 eBgB|eBB2 defg|afec dBAF|DEFD E2||
    gf|eBB2 efge|eBB2 gedB|A2FA DAFA|A2FA defg|eBB2 eBgB|eBB2 defg|afec dBAF|DEFD E2|]

- Right: two families, and neither is the other's relative, as happens if the same music is written
  with `:|`. SPEC.md asks for likely relatives, and rule 13 says that a title alone isn't enough.
- Seen: `Added: Gan Ainm (another setting)`. The reel is filed as a variant of the jig, and the editor
  lists the jig as its relative, at 32/63.
- It's common. With their repeats written out, the real tunes in src/session_tunes.tests were joined
  in 26 of their 154 unrelated pairings, counting each order.
- At 64 bars the melody made no difference. I imported 500 pairs of reels, with a title for each pair
  and every note drawn at random from `DEFGABcdefga`:

  | Bars in each tune | 16 | 32 | 40 | 48 | 64 |
  |-|-|-|-|-|-|
  | Pairs joined, of 500 | 0 | 40 | 264 | 449 | 500 |

**2. Correcting or removing a copy of a tune changes the original instead.** Type
`FG|AFDF AFDF|A2d2 d2cB|AFDF AFDF|G2E2 E2|]`, and file it as "Joy". Press Ctrl-S and `k`, to keep a
copy as a variant. Change the title to "Joy (Bob's)", and press Ctrl-S and `s`.
- Right: Ctrl-O lists "Joy", and then "Joy (Bob's), a variant of Joy". Rule 7 says that filing a tune
  never changes another.
- Seen: "Joy (Bob's)", and then "Joy, a variant of Joy (Bob's)".
- An import now makes such copies too. Import "Joy", then "Payday" with `N:Variant of X:1`, and then
  the same "Joy" again. In Ctrl-O, remove the third row. "Joy" should still head the family, but the
  first row goes, and leaves "Payday" and "Joy, a variant of Payday". No notes are lost either way.

**3. A tune is left out without a word when two books have been joined.** Take two UTF-8 books that
each start with a byte order mark and then `X:1`, and end with a blank line. The first has "One", and
the second has "Two" and "Three". Join them with `cat`, and import that.
- Right: three tunes. A book may start with that mark, and README.md gives each tune a line.
- Seen: `Added: One`, `Added: Three` and `2 added, 0 skipped.` Without the blank line, "Two" becomes
  part of the notes of "One", which is added with 5 mistakes.

### For the owner to decide
README.md or NOTES.md allows each of these, but each could hurt. I saw them all.
- **Should "Gan Ainm" match nothing, as "Untitled" does?** Of 50 unrelated invented reels under that
  title, 40 became another setting. Bug 1 is most of that, but any chance likeness would do it.
- **Should a window keep its tunes if their file is deleted?** With 13 tunes open, I deleted the file
  and imported one tune. Ctrl-O then dropped the 13, with no warning (rule 9). Without the import,
  Ctrl-Q quits without saying that the window has the only copy.
- **Should Ctrl-T say which chords it left behind?** From D to A, `"G"` becomes `"D"`, but `"Dadd9"`,
  `"Am7b5"`, `"G+"` and `"(D7)"` stay in the old key, and the screen says "No mistakes."
- **Should an import say when it ignores music?** A B part after a blank line is dropped, and so is a
  tune whose `X:` is indented. A book that's cut off inside its last bar brings no remark.
- **Should more of a book's headings be read?** `M:6/8` above the first tune is ignored, so its jigs
  are filed in 4/4. `K:G clef=treble`, `K:Aaeo` and `K:Gion` are unreadable, so those aren't found.
- **Should one stray byte change a whole book?** One Latin-1 `í` turns a UTF-8 "Sí" into "SÃ­". A
  Windows-1252 apostrophe is filed as a control character.
- **Should "Cooley's" and "Cooley’s" be one title?** They aren't, and nor are "The Kesh" and "Kesh,
  The". If both are in one book, no line says that they're alike.
- **Is the wait for "like …" worth it?** Importing 1,000 tunes into a notebook of 10,000 took two
  minutes. All 1,000 were unrelated, and each was said to be like another (bug 1).

## 2027-01-08, at da64e32
The code is the same as above, so those bugs and gaps stand, and the numbers here go on from them. I
ran the built program, and tried what that review hadn't. These were all right:
- 18,034 generated layouts of one to four parts, with lead-ins, repeats and endings. None had a
  mistake, and each had just one when a bar in the middle of a part was made short or long.
- Ctrl-T on 300 random tunes in seven modes, against a separate model of the pitches and chord names.
  It refused only those that needed a triple sharp or flat.
- 360 sessions of 900 random keys, pastes, clicks and resizes, with no panic. A tune of 8,000 bars.
- Closing the terminal after Ctrl-Z, and closing ten windows at once on 10,000 tunes, half of them
  through a link. Every draft was saved.
- Killing an import at 20 moments, a tie among 300 namesakes, and control characters in a book.

### Bugs
**4. A tune of four bars gets strangers as relatives, so a title alone makes a family.** It has the
same effect as bug 1, but neither tune is long. Import this into a new notebook. It's the first four
bars of The Kesh, as one might remember them from a session, and then Morrison's.

    X:1
    T:Gan Ainm
    M:6/8
    K:G
    G3 GAB|A3 ABd|edd gdd|edB dBA|

    X:2
    T:Gan Ainm
    M:6/8
    K:Edor
    |:E3 B3|EBE AFD|EDE B3|dcB AFD|E3 B3|EBE AFD|G3 FGA|dAG FED:|
    Bee fee|aee fee|Bee fee|a2g fed|Bee fee|aee fee|gfe d2A|BAG FGA|]

- Right: two families (rule 13), as happens with the whole of The Kesh, or with these two in the other
  order. README.md says that five intervals in a row are enough at first, and that a longer tune needs
  more. These share only three in a row. The first isn't marked "too short".
- Seen: `Added: Gan Ainm (another setting)`, and one family. Typing Morrison's lists the other at 9/31,
  and the comparison lays the same four notes against bars 9 to 14 three times over.
- I tried the first four bars of each of 12 tunes in src/session_tunes.tests, followed by the whole of
  each other one. 5 of the 132 pairs were joined, and none when both were whole.
- "What's proved" in README.md says only that this fails on long tunes.

**5. The relative that she has chosen is dropped, and Ctrl-S offers another family.** File these as
two new tunes, in this order:

    Altered   FG|AFDF AFDF|A2d2 d2cB|AFDF AFDF|F2D2 D2|]
    Joy       FG|AFDF AFDF|A2d2 d2cB|AFDF AFDF|G2E2 E2|]

Start "Mine", and type `FG|AFDF AFDF|A2d2 d2cB|AFDF AFDF|`. Choose "Joy" with Tab and Down, and go back
with Shift-Tab. Then do one of these, and press Ctrl-S and `v`.

| Meanwhile | Seen: "Mine" is filed as a variant of |
|-|-|
| Type `G2E2 E2FG\|AFDF AFDF\|`, which takes "Joy" to the top. Import "Other", with the same notes as "Mine". | "Other" |
| In another window, add ` % from Bob` to the notes of "Joy", and save it. | "Altered" |

- Right: a variant of "Joy", which is still listed both times. NOTES.md says that after Ctrl-S has
  caught up, a relative that she had chosen is still the selected one.
- The question does name the tune that it offers, but that's no help if the two share a title.
- One window is enough to lose the choice. Type `G2E2 E2` and delete it again, and "Altered" is selected.

### For the owner to decide
I saw each of these, and none is in the list above.
- **Should filing and importing mention a doubtful lead-in?** A tune that starts `AFDF AFD|`, with a
  note left out, is imported with no remark. The editor asks about it, but Ctrl-S gives no warning. A
  part that opens with half a bar missing, as in `||fefg|`, brings no question at all.
- **Should a window say that its file has been damaged?** I emptied the file under an open window.
  Ctrl-O listed the tunes as usual, and Ctrl-Q quit without a word, though the window had the only copy.
  Closing the terminal instead loses the draft too, since it can only be printed.
- **Should a pasted line keep its line break?** Pasting `R:reel` and then a line of music, each with
  its break, gives `R:reelFG|AFDF…`. All the music is then information. It can be filed with no notes
  counted, and is called "too short". Music pasted after a `%` comment is swallowed in the same way.
- **Should a book with old Mac line ends be read, or refused?** With CR alone, a book of two tunes gives
  `Skipped: Untitled (no K: line)` and `0 added, 1 skipped.`, and exits with 0.
- **Should a reel be found when it's barred in 2/4?** Soldier's Joy in 4/4, and the same notes in 2/4
  with a bar line at each half bar, make two families under one title.
- **Should Ctrl-O's search ignore how an accent is encoded, as an import does?** Typing "Sí" doesn't
  find a "Sí Bheag" whose accent is a separate character.
- **Should a command that can't print count as failed?** With its output sent to a full disk, an import
  files its tunes and an export writes its book, but each exits with 101. README.md says that one which
  fails exits with 1 and changes nothing.
