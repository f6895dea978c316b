// Reads the tunes of an ABC book.
import ./book_header { HeaderLine, starts_tune, value_of }
import ./book_text
import ./meter { Signature }
import ./tune { Tune }

// A tune as the book has it. `variant_of` is the position of the earlier tune that its header
// names, which may itself be a variant. It `starts_family` if an export has said so.
pub data Item { tune: Tune, has_key: Bool, variant_of: Size? = none, starts_family: Bool = false }

pub fn read(contents: [u8]) -> List<Item> {
  var items = List<Item>(), positions = Map<Int, Size>()
  for lines in tunes_in(book_text.decoded(contents).lines()) {
    items.push(item_of(lines[1..], positions))
    if value_of(lines[0]).parse_digits(10) is some(number) { positions[number] = items.size - 1 }
  }

  items
}

// The lines of each tune, starting with its X: line.
fn tunes_in(lines: [Str]) -> List<List<Text>> {
  var tunes = List<List<Text>>(), is_in_tune = false
  for line in lines {
    if starts_tune(line) { tunes.push([]) }
    is_in_tune = starts_tune(line) or (is_in_tune and not line.is_blank())
    if is_in_tune { tunes[tunes.size - 1].push(line) }
  }

  tunes
}

// What a tune's header has said so far. `variant_of` is a position in the book.
data Header {
  title: Text? = none,
  meter: Text? = none,
  unit: Text? = none,
  key: Text? = none,
  variant_of: Size? = none,
  starts_family: Bool = false,
}

// Returns false if the line belongs in the notes. Only the first of each kind counts, and the key
// ends the header.
fn Header.accept(edit self, line: Str, earlier: Map<Int, Size>) -> Bool {
  if @key is not none { return false }
  meaning = HeaderLine.read(line) else return false
  match meaning {
    :title(title) if @title is none => @title = title
    :meter(meter) if @meter is none => @meter = meter
    :unit(unit) if @unit is none => @unit = unit
    :key(key) => @key = key
    :variant_of(number) if @variant_of is none and earlier.has(number) =>
      @variant_of = earlier[number]
    :starts_family if not @starts_family => @starts_family = true
    else => return false
  }

  true
}

// `earlier` has the position of the latest tune with each number.
fn item_of(lines: [Text], earlier: Map<Int, Size>) -> Item {
  var header = Header {}, notes = List<Str>()
  for line in lines {
    if not header.accept(line, earlier) { notes.push(line) }
  }

  meter = header.meter else "4/4"
  Item {
    tune: Tune {
      title: if header.title is some(given) and not given.is_blank() { given } else { "Untitled" },
      key: header.key else "",
      meter,
      unit: header.unit else usual_unit(meter),
      notes: notes.join("\n"),
    },
    has_key: header.key is not none,
    variant_of: header.variant_of,
    starts_family: header.starts_family,
  }
}

fn usual_unit(meter: Str) -> Text {
  signature = Signature.read(meter) else return "1/8"
  if 4 * signature.count < 3 * signature.value.per_whole { "1/16" } else { "1/8" }
}
