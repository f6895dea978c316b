# Notes

## Open questions about the spec
- **How long may a lead-in be?** A first bar with a note missing looks just like a long lead-in.
  Any short bar at the start of a part is taken as a lead-in, and is never a mistake. If it's over
  half a bar and no bar completes it, the editor asks about it.
- **Which letter notation?** The spec names none, so it's the everyday part of ABC, which
  collectors already know. A tune has one key and one meter.
- **How alike is a "likely relative"?** The spec gives no measure, so the one in README.md is ours.

## Rules that must always hold
1. My note lengths are added exactly. Three notes of a triplet fill two, with nothing left over.
2. A lead-in, and the short bar that completes it, are never called mistakes.
3. A bar that's too long, or one that's short in the middle of a part, is always pointed out.
4. Moving a tune to another key never changes which relatives it finds.
5. Adding grace notes never changes which relatives it finds, or how a bar is counted.
6. If I type a tune that I already have, in any key, I'm shown it.
7. Filing a tune never loses or changes another one.
