// The lines of a tune's header that mean something to the notebook, as a book has them.
import ./notation

// The last two are N: lines, which an export writes to keep the families as they are.
pub type HeaderLine =
  | title(Text)
  | meter(Text)
  | unit(Text)
  | key(Text)
  | variant_of(number: Int)
  | starts_family

const variant_prefix = "Variant of X:"
const starts_family_note = "Starts a family"

// Returns none for any other line, such as R:reel.
pub fn HeaderLine.read(line: Str) -> HeaderLine? {
  [letter, ':', ..] = line.bytes else return none
  match letter {
    'T' => :title(value_of(line))
    'M' => :meter(value_of(line))
    'L' => :unit(value_of(line))
    'K' => :key(value_of(line))
    'N' => family_note(value_of(line))
    else => none
  }
}

fn family_note(value: Str) -> HeaderLine? {
  if value == starts_family_note { return :starts_family }
  :variant_of(try (try value.strip_prefix(variant_prefix)).trim().parse_digits(10))
}

pub fn HeaderLine.written(self) -> Text {
  match self {
    :title(title) => "T:{escaped(title)}"
    :meter(meter) => "M:{escaped(meter)}"
    :unit(unit) => "L:{escaped(unit)}"
    :key(key) => "K:{escaped(key)}"
    :variant_of(number) => "N:{variant_prefix}{number}"
    :starts_family => "N:{starts_family_note}"
  }
}

pub fn starts_tune(line: Str) -> Bool { notation.field_letter(line) == 'X' }

// What follows a header line's letter and colon, up to any comment.
pub fn value_of(line: Str) -> Text {
  var end = 2
  while end < line.size and (line[end] != '%' or line[end - 1] == '\\') { end += 1 }
  line[2..end].trim().replace("\\%", "%")
}

fn escaped(value: Str) -> Text { one_line(value).replace("%", "\\%") }

// As much of a value as a header line can hold.
pub fn one_line(value: Str) -> Text { value.trim().replace("\n", " ") }
