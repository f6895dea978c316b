// Writes a notebook as an ABC book, which an import reads back with the same families.
import ./book_header { HeaderLine, one_line, starts_tune }
import ./book_text
import ./library { Library }
import ./namesakes { Namesakes }
import ./notation
import ./notebook { Entry }
import ./tune { Tune }

// Writes the tunes in Ctrl-O's order, which has each family's head before its variants.
pub fn write(library: Library) -> Text {
  var tunes = List<Text>(), head = 0, earlier = Namesakes.new()
  for at, listed in library.catalog {
    number = at + 1
    if listed.head is none { head = number }

    // If an import would take a family's head for another setting, the book has to say otherwise.
    entry = library.entry(listed.index)
    filed = Tune { ..entry.tune, title: one_line(entry.tune.title) }
    starts_family = head == number and earlier.has_family_for(filed)
    tunes.push(written(filed, number, head, starts_family))
    earlier.add(Entry { ..entry, tune: filed })
  }

  tunes.join("\n")
}

// `head` is the number of its family's head, which may be its own.
fn written(filed: Tune, number: Int, head: Int, starts_family: Bool) -> Text {
  var header: List<HeaderLine> = [:title(filed.title), :meter(filed.meter), :unit(filed.unit)]
  if head < number { header.push(:variant_of(head)) }
  if starts_family { header.push(:starts_family) }

  var lines: List<Text> = ["X:{number}"]
  for line in header { lines.push(line.written()) }

  // An X: line would start another tune, so it becomes a comment.
  var notes = book_text.note_lines(filed.notes)
  for edit line in notes {
    if starts_tune(line) { line.insert(0, "%") }
  }

  opening = notes.find_where(line => not fits_header(line, number, head)) else notes.size
  lines += notes[..opening] + [HeaderLine.key(filed.key).written()] + notes[opening..]
  lines.join("\n") + "\n"
}

// Whether a line of the notes can go before the K: line. There another K: would be read as the key,
// an N: line that names an earlier tune would make a variant of a family's head, and one that keeps
// a tune apart would be dropped.
fn fits_header(line: Str, number: Int, head: Int) -> Bool {
  match HeaderLine.read(line) {
    some(:key(_) | :starts_family) => false
    some(:variant_of(named)) if head == number and 1 <= named < number => false
    else => notation.is_comment(line) or notation.field_letter(line) is not (none | some('P'))
  }
}
