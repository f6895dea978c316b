# Notes

## Open questions about the spec
None.

## Rules that must always hold
1. My note lengths are added exactly. Three notes of a triplet fill two, with nothing left over.
2. A lead-in, and the short bar that completes it, are never called mistakes.
3. A bar that's too long, or one that's short in the middle of a part, is always pointed out.
4. The key that a tune is written in never changes which relatives it finds, or which family an
   import puts it in.
5. Grace notes, chord names, ornaments and information lines never change a count or a relative.
6. If I type a tune that I already have, in any key, I'm shown it. If it's too short or unreadable
   for that, I'm told so. If another window filed it, this one has to have caught up first.
7. Filing, correcting or removing a tune never loses or changes another, even an identical one.
8. Starting the endings inside a bar gives the same counts and relatives as writing each ending's bar
   in full.
9. Catching up with the file never loses my draft or a filed tune. A tune that's gone from a readable
   notebook counts as removed, even if the file was deleted and another window made it afresh.
10. Exporting any notebook, and importing that into an empty one, gives the same titles, families,
    counts and relatives. The one exception is a title that a book can't hold, which comes back
    trimmed, with a space for a line break, or as "Untitled" if it was blank.
11. An import files all of its new tunes or none, and never loses or changes another, even one that a
    window files meanwhile.
12. Neither a title alone nor a likeness alone ever puts a tune into a family.
13. Strangers are seldom shown, whatever their length.
14. A relative that I chose stays selected while it's listed, until I choose again or leave the tune.

## Other rules that a user would notice

### Notation
- `|:|` is a plain bar line, and a meter's top number is at most 99.
- An accidental lasts to the end of its bar in its own octave, and through a tie. One on a grace
  note affects nothing else.
- A length, or a bar's running total, whose fraction needs a number above 2,147,483,647 is reported
  as a mistake. It's never rounded.
- Quoted text, ornaments and information may stand between symbols, or among the notes in braces or a
  double stop. Inside a note or a sign, as in `A"D"2`, they split it as a space would. `!!` isn't one.
- An information line starts in the first column, and one in square brackets closes on its line.
- `K:`, `M:`, `L:` or `X:` ends open grace notes, as a comment does.

### Lead-ins
- A lead-in that opens a part needs no bar to complete it. If it's over half a bar and none does, the
  editor asks about it.
- In `G8|G8|ef|:g8|g6:|`, `ef` is called short until `g6:|` is typed. `G8|G7||g8|g|]` is a pair, and
  brings no remark. In `D|G8|G7||g8|g|]`, `G7` could also complete `D`, so the editor asks about it.
- A lead-in can't directly follow another, and a second ending doesn't begin with one. A bar that
  ends with `:|` or `|]` is never a lead-in.
- If a part begins with a lead-in, its last bar doesn't make another of the bar before its sign.
- In `G8|G6||g8|g6|ef|:a8`, `ef` belongs with `g6`, so it doesn't also make a lead-in of `G6`.
- A `||` with nothing after it yet opens no part.
- No lead-in has a bar number of its own.

### Endings that start inside a bar
- Only the one stretch before the sign is shared. It isn't a shared start if a repeat sign follows
  it, as in `D2|:[1 G6`, or if it has been given one itself.
- A shared start goes to each ending up to the next first ending, the next repeat, or the double bar
  after a later ending. An ending may have no notes of its own.
- If a shared start opens a part, the part starts there, so a lead-in may stand before its sign. By
  hand, `|:[1` starts no part. There rule 2 outranks rule 8.
- A remark on a bar with a shared start marks that ending's own notes. A slip in the shared start is
  pointed out once. With the cursor there, the first ending's bar is the current one.
- The comparison shows each ending's bar with its shared start.

### Relatives
- In a meter that README.md doesn't name, the strong beats are every third count if the top number is
  6, 9, 12 and so on, each half of the bar if it's even, and otherwise the first.
- On a strong beat, a rest counts as the note before it, and a double stop as its top note.
- The measure of a likely relative rounds its fractions down, and is the same whichever of the two is
  typed. The list's order and the comparison go by the typed tune's passages, at a flat charge of
  four points each.
- A tune that's marked "too short" is searched, and may be shown if what's typed repeats it. One
  whose heading can't be read is marked only "unreadable", however short it is.
- A tune that has been filed or opened isn't listed as its own relative.
- The comparison has one distance for the whole tune, which is that of most notes in its longest
  shared passage. A note that's only in another octave is marked as the same. A part that's been
  moved by another distance helps to find the relative, but is marked as different.

### Choosing a relative
- An arrow or a click in the list of relatives is a choice, even of the one that was selected. Tab
  isn't. Filing the draft or moving it with Ctrl-T keeps the choice.
- The tune that stands in for a changed or removed choice becomes the choice. That's so even if this
  window removed it. A key, meter or unit that can't be read empties the list, so the choice ends.

### Filing and the collection
- A tune needs a title, some notes and a readable key, meter and unit to be filed from the screen.
  Mistakes in its notes only bring a warning, since some tunes are crooked.
- A variant of a variant joins the same family. If a family's head is removed, the next heads it.
- No key of the notation answers a question in a way that discards, removes or overwrites a tune.
  That leaves out the words in comments, quotes, `!…!` and information lines.
- Ctrl-N keeps the key, meter and unit.
- Ctrl-O's preview also skips comments and blank lines, if an opening information line follows them.
- After Ctrl-C or a signal, a draft that isn't filed is saved as a new tune with "(recovered)" after
  its title. If it can't be saved, it's printed. A second Ctrl-C or signal doesn't cut that short.

### Moving to another key
- Ctrl-T keeps the mode, and clears the editor's undo history.
- It refuses a tune with any slip in its notation, such as a `K:` line, or with a note or a chord
  name that would need a triple sharp or flat.
- A chord name may have `##` or `bb`, and a small letter for its bass note.

### The file and other windows
- A window also catches up when it files or removes a tune. It can't overwrite or remove a tune that
  another window has changed since. If that's the open tune, it then counts as unfiled.
- If the file is deleted or moved while a window is open, its next change writes all its tunes there
  again. If the file is replaced by another notebook, the window takes that one as it is.
- A tune that's added or copied in the file by hand needs no id of its own. It's given one.
- A file that isn't a notebook, or has fields that this version doesn't know, is refused and left alone.

### Importing
- In a book, a line of spaces is blank, and a line that starts with `X:|` or `X::` is music.
- An `M:`, `L:` or `K:` with nothing after it is kept blank, so the tune is unreadable.
- If several earlier tunes have the number that `N:Variant of X:3` names, it means the latest. Only
  the first such line that names an earlier tune counts, and any other stays in the notes.
- The variants of a tune that was skipped for having no `K:` line make a family without it. Like any
  tune whose `N:` line decides its family, none of them is another setting.
- Only a header's first `N:Starts a family` line is dropped. An `N:Variant of` line outranks it.
- Another setting shares its title and its likeness with the same earlier tune, which may be a
  variant. The closest is the one that the editor would list first.
- Titles are compared in any alphabet's case, however an accent is encoded. Accents, punctuation and
  spaces inside a title count. "Untitled" matches nothing in any case, even if it was typed.
- A tune that's in the book twice is added twice, the second time as another setting if it qualifies.
- Spaces at the start of a line of notes make it a different tune from one that's already filed.
- An import makes a missing notebook, even if it adds nothing. It fails if it has waited five seconds
  for another save to finish. It prints any control character in a title as `�`.

### Exporting
- An export's header stops before a `K:` or `N:Starts a family` line in the notes, and before an
  `N:Variant of` line that would put the tune in another family. Those go after the tune's own `K:`,
  to keep rule 10.
- An export puts a space before a line of notes that starts with a byte order mark, to keep rule 10.
  That one space doesn't make it a different tune.
- A tune with an `X:` line in its notes isn't "already filed" when its own export is imported, since
  that line has become a comment. It's added again, with one mistake fewer.

### The command line
- Giving both `--import` and `--export` fails with 1. Other mistakes in the command line give 2.
