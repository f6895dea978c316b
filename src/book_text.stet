// How a book's bytes become text, and which lines of notes it can hold.

const byte_order_mark = "\u{feff}"

// A book is UTF-8, or else Latin-1. Books that have been joined may each have started with a byte
// order mark.
pub fn decoded(contents: [u8]) -> Text {
  bytes = contents.strip_prefix(byte_order_mark) else contents
  text = bytes.utf8() else return Text.from_latin1(bytes)
  text.split('\n').map(line => without_marks(line)).join("\n")
}

fn without_marks(line: Str) -> Str {
  var rest = line
  while rest.strip_prefix(byte_order_mark) is some(after) { rest = after }
  rest
}

// A tune's notes as a book holds them. There a blank line would end the tune, and a CR would be
// part of the line break.
pub fn note_lines(notes: Str) -> List<Text> {
  notes.split('\n')
    .filter(line => not line.is_blank())
    .map(line => shielded(line.trim_suffix("\r")))
}

// A line of notes that starts with the mark gets a space first, or it would read back without it,
// perhaps as an X: or K: line.
fn shielded(line: Str) -> Text {
  if line.starts_with(byte_order_mark) { " {line}" } else { line }
}
