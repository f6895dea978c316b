// Reads and writes the tunes of an ABC book.
import ./library { Library }
import ./meter { Signature }
import ./namesakes { Namesakes }
import ./notation
import ./notebook { Entry }
import ./tune { Tune }

// A tune as the book has it. If it's a variant, `original` is the position of an earlier one. It
// `is_apart` if an export has said that it starts a family.
pub data Item { tune: Tune, has_key: Bool, original: Size? = none, is_apart: Bool = false }

const variant_prefix = "Variant of X:"
const apart_note = "Starts a family"
const byte_order_mark = "\u{feff}"

pub fn read(contents: [u8]) -> List<Item> {
  var items = List<Item>(), positions = Map<Int, Size>()
  for lines in tunes_in(decoded(contents).lines()) {
    items.push(item_of(lines[1..], positions))
    if value_of(lines[0]).parse_digits(10) is some(number) { positions[number] = items.size - 1 }
  }

  items
}

// Books that have been joined may each have started with a byte order mark.
fn decoded(contents: [u8]) -> Text {
  bytes = contents.strip_prefix(byte_order_mark) else contents
  text = bytes.utf8() else return Text.from_latin1(bytes)
  text.split('\n').map(line => without_marks(line)).join("\n")
}

fn without_marks(line: Str) -> Str {
  var rest = line
  while rest.strip_prefix(byte_order_mark) is some(after) { rest = after }
  rest
}

// A line of notes that starts with the mark gets a space first, or it would read back without it,
// perhaps as an X: or K: line.
pub fn shielded(line: Str) -> Text {
  if line.starts_with(byte_order_mark) { " {line}" } else { line }
}

// The lines of each tune, starting with its X: line.
fn tunes_in(lines: [Str]) -> List<List<Text>> {
  var tunes = List<List<Text>>(), is_in_tune = false
  for line in lines {
    if starts_tune(line) { tunes.push([]) }
    is_in_tune = starts_tune(line) or (is_in_tune and not line.is_blank())
    if is_in_tune { tunes[tunes.size - 1].push(line) }
  }

  tunes
}

fn starts_tune(line: Str) -> Bool { notation.field_letter(line) == 'X' }

// `earlier` has the position of the latest tune with each number.
fn item_of(lines: [Text], earlier: Map<Int, Size>) -> Item {
  var title: Text? = none, meter: Text? = none, unit: Text? = none, key: Text? = none
  var original: Size? = none, is_apart = false, notes = List<Text>()
  for line in lines {
    if key is not none {
      notes.push(line)
    } else if line.starts_with("K:") {
      key = value_of(line)
    } else if title is none and line.starts_with("T:") {
      title = value_of(line)
    } else if meter is none and line.starts_with("M:") {
      meter = value_of(line)
    } else if unit is none and line.starts_with("L:") {
      unit = value_of(line)
    } else if original is none and original_number(line) is some(number) and earlier.has(number) {
      original = earlier.get(number)
    } else if not is_apart and is_apart_line(line) {
      is_apart = true
    } else {
      notes.push(line)
    }
  }

  signature = meter else "4/4"
  Item {
    tune: Tune {
      title: if title is some(given) and not given.is_blank() { given } else { "Untitled" },
      key: key else "",
      meter: signature,
      unit: unit else usual_unit(signature),
      notes: notes.join("\n"),
    },
    has_key: key is not none,
    original,
    is_apart,
  }
}

// What follows a header line's letter and colon, up to any comment.
fn value_of(line: Str) -> Text {
  var end = 2
  while end < line.size and (line[end] != '%' or line[end - 1] == '\\') { end += 1 }
  line[2..end].trim().replace("\\%", "%")
}

// The 3 of N:Variant of X:3.
fn original_number(line: Str) -> Int? {
  if not line.starts_with("N:") { return none }
  value = value_of(line)
  (try value.strip_prefix(variant_prefix)).trim().parse_digits(10)
}

fn is_apart_line(line: Str) -> Bool { line.starts_with("N:") and value_of(line) == apart_note }

fn usual_unit(meter: Str) -> Text {
  signature = Signature.read(meter) else return "1/8"
  if 4 * signature.count < 3 * signature.value.per_whole { "1/16" } else { "1/8" }
}

// Writes the tunes in Ctrl-O's order, which has each family's head before its variants.
pub fn write(library: Library) -> Text {
  var tunes = List<Text>(), head = 0, earlier = Namesakes.new()
  for at, listed in library.titled("") {
    number = at + 1
    if listed.original is none { head = number }

    // If an import would take a family's head for another setting, the book has to say otherwise.
    entry = library.entry(listed.index)
    filed = Tune { ..entry.tune, title: one_line(entry.tune.title) }
    is_apart = head == number and earlier.has_family_for(filed)
    tunes.push(written(filed, number, head, is_apart))
    earlier.add(Entry { ..entry, tune: filed })
  }

  tunes.join("\n")
}

// `head` is the number of the first tune in its family, which may be its own.
fn written(filed: Tune, number: Int, head: Int, is_apart: Bool) -> Text {
  var lines: List<Text> = [
    "X:{number}",
    header_line("T", filed.title),
    header_line("M", filed.meter),
    header_line("L", filed.unit),
  ]

  if head < number { lines.push("N:{variant_prefix}{head}") }
  if is_apart { lines.push("N:{apart_note}") }
  notes = filed.notes.split('\n')
    .filter(line => not line.is_blank())
    .map(line => "{if starts_tune(line) { "%" } else { "" }}{shielded(line.trim_suffix("\r"))}")
  opening = notes.find_where(line => not fits_header(line, number, head)) else notes.size
  lines += notes[..opening] + [header_line("K", filed.key)] + notes[opening..]
  lines.join("\n") + "\n"
}

fn header_line(letter: Str, value: Str) -> Text { "{letter}:{one_line(value).replace("%", "\\%")}" }

fn one_line(value: Str) -> Text { value.trim().replace("\n", " ") }

// Whether a line of the notes can go before the K: line. There another K: would be read as the key,
// an N: line that names an earlier tune would make a variant of a family's head, and one that keeps
// a tune apart would be dropped.
fn fits_header(line: Str, number: Int, head: Int) -> Bool {
  if is_apart_line(line) { return false }
  if head == number and original_number(line) is some(named) and 1 <= named < number {
    return false
  }

  notation.is_comment(line) or notation.field_letter(line) is not (none | some('P' | 'K'))
}
