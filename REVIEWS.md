# Reviews

## 2027-01-08, at 6d58053
I ran the built program, with its screen in a terminal. I tried the bugs and gaps below, and these,
which were all right:
- 22 layouts of lead-ins, endings and triplets. Ctrl-T, pasting, a screen of one cell, and Ctrl-C.
- 150 notebooks of 200 tunes with jumbled notes and odd titles, through an export and an import.
- A notebook that's cut short, empty or behind a link, a book from a pipe, six imports at once, and a
  book of 10,000 tunes.

### Bugs
**1. Unrelated tunes are relatives if they're long enough, so a title alone makes a family.** Import
this into a new notebook. It's The Kesh, a jig, and Cooley's, a reel, with their repeats written out.

    X:1
    T:Gan Ainm
    M:6/8
    K:G
    G3 GAB|A3 ABd|edd gdd|edB dBA|GAG GAB|ABA ABd|edd gdd|BAF G3||
    G3 GAB|A3 ABd|edd gdd|edB dBA|GAG GAB|ABA ABd|edd gdd|BAF G3||
    BAB dBd|ege dBA|BAB dBG|ABA AGA|BAB dBd|ege dBd|gfg aga|bgf g3||
    BAB dBd|ege dBA|BAB dBG|ABA AGA|BAB dBd|ege dBd|gfg aga|bgf g3|]

    X:2
    T:Gan Ainm
    K:Edor
    D2|EBBA B2EB|B2AB dBAG|FDAD BDAD|FDAD dAFD|EBBA B2EB|B2AB defg|afec dBAF|DEFD E2||
    D2|EBBA B2EB|B2AB dBAG|FDAD BDAD|FDAD dAFD|EBBA B2EB|B2AB defg|afec dBAF|DEFD E2||
    gf|eBB2 efge|eBB2 gedB|A2FA DAFA|A2FA defg|eBB2 eBgB|eBB2 defg|afec dBAF|DEFD E2||
    gf|eBB2 efge|eBB2 gedB|A2FA DAFA|A2FA defg|eBB2 eBgB|eBB2 defg|afec dBAF|DEFD E2|]

- Right: two families, and neither is the other's relative, as happens if the same music is written
  with `:|`. SPEC.md asks for likely relatives, and rule 13 says that a title alone isn't enough.
- Seen: `Added: Gan Ainm (another setting)`. The reel is filed as a variant of the jig, and the editor
  lists the jig as its relative, at 32/63.
- It's common. With their repeats written out, the real tunes in src/session_tunes.tests were joined
  in 26 of their 154 unrelated pairings, counting each order.
- At 64 bars the melody made no difference. I imported 500 pairs of reels, with a title for each pair
  and every note drawn at random from `DEFGABcdefga`:

  | Bars in each tune | 16 | 32 | 40 | 48 | 64 |
  |-|-|-|-|-|-|
  | Pairs joined, of 500 | 0 | 40 | 264 | 449 | 500 |

**2. Correcting or removing a copy of a tune changes the original instead.** Type
`FG|AFDF AFDF|A2d2 d2cB|AFDF AFDF|G2E2 E2|]`, and file it as "Joy". Press Ctrl-S and `k`, to keep a
copy as a variant. Change the title to "Joy (Bob's)", and press Ctrl-S and `s`.
- Right: Ctrl-O lists "Joy", and then "Joy (Bob's), a variant of Joy". Rule 7 says that filing a tune
  never changes another.
- Seen: "Joy (Bob's)", and then "Joy, a variant of Joy (Bob's)".
- An import now makes such copies too. Import "Joy", then "Payday" with `N:Variant of X:1`, and then
  the same "Joy" again. In Ctrl-O, remove the third row. "Joy" should still head the family, but the
  first row goes, and leaves "Payday" and "Joy, a variant of Payday". No notes are lost either way.

**3. A tune is left out without a word when two books have been joined.** Take two UTF-8 books that
each start with a byte order mark and then `X:1`, and end with a blank line. The first has "One", and
the second has "Two" and "Three". Join them with `cat`, and import that.
- Right: three tunes. A book may start with that mark, and README.md gives each tune a line.
- Seen: `Added: One`, `Added: Three` and `2 added, 0 skipped.` Without the blank line, "Two" becomes
  part of the notes of "One", which is added with 5 mistakes.

### For the owner to decide
README.md or NOTES.md allows each of these, but each could hurt. I saw them all.
- **Should "Gan Ainm" match nothing, as "Untitled" does?** Of 50 unrelated invented reels under that
  title, 40 became another setting. Bug 1 is most of that, but any chance likeness would do it.
- **Should a window keep its tunes if their file is deleted?** With 13 tunes open, I deleted the file
  and imported one tune. Ctrl-O then dropped the 13, with no warning (rule 9). Without the import,
  Ctrl-Q quits without saying that the window has the only copy.
- **Should Ctrl-T say which chords it left behind?** From D to A, `"G"` becomes `"D"`, but `"Dadd9"`,
  `"Am7b5"`, `"G+"` and `"(D7)"` stay in the old key, and the screen says "No mistakes."
- **Should an import say when it ignores music?** A B part after a blank line is dropped, and so is a
  tune whose `X:` is indented. A book that's cut off inside its last bar brings no remark.
- **Should more of a book's headings be read?** `M:6/8` above the first tune is ignored, so its jigs
  are filed in 4/4. `K:G clef=treble`, `K:Aaeo` and `K:Gion` are unreadable, so those aren't found.
- **Should one stray byte change a whole book?** One Latin-1 `í` turns a UTF-8 "Sí" into "SÃ­". A
  Windows-1252 apostrophe is filed as a control character.
- **Should "Cooley's" and "Cooley’s" be one title?** They aren't, and nor are "The Kesh" and "Kesh,
  The". If both are in one book, no line says that they're alike.
- **Is the wait for "like …" worth it?** Importing 1,000 tunes into a notebook of 10,000 took two
  minutes. All 1,000 were unrelated, and each was said to be like another (bug 1).
