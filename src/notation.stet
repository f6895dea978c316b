// Reads letter notation, which is the everyday part of ABC, into symbols. The text is usually half
// typed, so reading never fails: what can't be read is noted as a slip, and reading goes on.
import scan { Scanner }
import ./fraction { Fraction }
import ./pitch { Alteration, Letter, Step }

// A range of bytes in the text.
pub data Span { start: Size, end: Size }

// A note as it's written, so the key may still sharpen or flatten it.
pub data Note { step: Step, accidental: Alteration? = none }

// One note, several for a double stop, or none for a rest. `length` is in the tune's unit.
pub data Sound { notes: List<Note>, length: Fraction }

pub data BarLine {
  ends_repeat: Bool = false,          // :|
  starts_repeat: Bool = false,        // |:
  is_double: Bool = false,            // ||
  is_final: Bool = false,             // |]
  starts_ending: Bool = false,        // |1 or |2
  starts_first_ending: Bool = false,  // |1
} where starts_ending or not starts_first_ending

pub fn BarLine.merged_with(self, other: BarLine) -> BarLine {
  BarLine {
    ends_repeat: @ends_repeat or other.ends_repeat,
    starts_repeat: @starts_repeat or other.starts_repeat,
    is_double: @is_double or other.is_double,
    is_final: @is_final or other.is_final,
    starts_ending: @starts_ending or other.starts_ending,
    starts_first_ending: @starts_first_ending or other.starts_first_ending,
  }
}

pub fn BarLine.is_repeat_sign(self) -> Bool { @ends_repeat or @starts_repeat }

pub fn BarLine.divides_parts(self) -> Bool { @is_repeat_sign() or @is_double or @is_final }

pub type TupletSize = Int where 2 <= it <= 9

pub type Symbol =
  | sound(Sound)
  | grace_notes         // {gf}
  | tuplet(TupletSize)  // (3
  | tie                 // -
  | long_short          // >
  | short_long          // <
  | bar_line(BarLine)

pub data Token { symbol: Symbol, span: Span }

pub table Problem   | message: Str {
  unknown           | "isn't part of the notation"
  sharp_sign        | "is written as ^ before the letter, as in ^F"
  no_letter         | "needs a note letter after it"
  bad_length        | "isn't a length that can be counted"
  bad_tuplet        | "should be a group of 2 to 9 notes"
  unclosed_grace    | "needs a } to end its grace notes"
  unclosed_stop     | "needs its notes and then a ]"
  unfinished_tuplet | "needs more notes in its bar"
  unpaired_dotting  | "needs a note on each side"
  second_heading    | "isn't counted, since a tune has one key and meter"
}

pub data Slip { problem: Problem, span: Span }

// `notes` has every note letter with its accidental and octave, even in grace notes and double
// stops. `quoted` has each text that's in double quotes, without them.
pub data Notation {
  tokens: List<Token> = [],
  notes: List<(Note, Span)> = [],
  quoted: List<Span> = [],
  slips: List<Slip> = [],
}

const digits = ascii_set("0123456789")

// Spaces, and the ends of slurs.
const ignored = ascii_set(" \t\r\n)")

// The letter of the information that this text starts with, as R is of R:reel. A:| is music.
pub fn field_letter(text: Str) -> u8? {
  [letter, ':', ..] = text.bytes else return none
  if letter.is_letter() and text.get(2) is not some('|' | ':') { letter } else { none }
}

pub fn is_comment(line: Str) -> Bool { line.trim_start().starts_with("%") }

// The notes after the last of the information lines that come before any music.
pub fn after_opening_information(notes: Str) -> Str {
  var input = scan.new(notes), start = 0
  while not input.is_at_end() {
    line = input.eat_until('\n')
    _ = input.eat("\n")
    if field_letter(line) is not none {
      start = input.offset()
    } else if not is_comment(line) and not line.is_blank() {
      break
    }
  }

  notes[start..]
}

// The fields that would change the key, meter or unit, or start another tune.
const heading_letters = ascii_set("KMLX")

type Reader { input: Scanner, notation: Notation = Notation {} }

pub fn read(text: Str) -> Notation {
  var reader = Reader { input: scan.new(text) }
  while not reader.input.is_at_end() {
    start = reader.input.offset()
    symbol = reader.symbol() catch problem {
      reader.notation.slips.push(Slip { problem, span: reader.span_from(start) })
      continue
    }

    if symbol is some(found) {
      reader.notation.tokens.push(Token { symbol: found, span: reader.span_from(start) })
    }
  }

  take reader.notation
}

fn Reader.span_from(self, start: Size) -> Span { Span { start, end: @input.offset() } }

// Reads at least one character. Returns none for text that has no effect on the tune.
fn Reader.symbol(edit self) -> Symbol? {
  if not @input.eat_while(ignored).is_empty() or @aside() { return none }
  if @note() is some(note) { return :sound(Sound { notes: [note], length: @length() }) }
  if @input.eat("%") {
    _ = @input.eat_until('\n')
    return none
  }

  // Any other information has been read as an aside.
  if @field_ahead() is some((_, end)) {
    @skip_to(end)
    fail Problem.second_heading
  }

  if @input.eat("#") { fail Problem.sharp_sign }
  if @input.eat("-") { return :tie }
  if @input.eat(">") { return :long_short }
  if @input.eat("<") { return :short_long }
  if @input.eat("(") { return @tuplet() }
  if @input.eat("\{") { return @grace_notes() }
  if @input.eat("z") { return :sound(Sound { notes: [], length: @length() }) }
  if @input.eat("[|") {
    return :bar_line(BarLine { ..@bar_line("|"), is_double: true })
  }

  if @input.eat("[") { return @ending_or_double_stop() }
  if @input.peek_byte() is some('|' | ':') { return :bar_line(@bar_line("")) }

  _ = @input.next()
  fail Problem.unknown
}

// Reads one thing that's kept but not counted, and may even stand among the notes of a double stop.
// Returns false, having read nothing, if none starts here.
inline fn Reader.aside(edit self) -> Bool {
  if @field_ahead() is some((letter, end)) {
    if heading_letters.has(letter) { return false }
    @skip_to(end)
    return true
  }

  match @input.peek_byte() {
    some('~' | '.' | 'u' | 'v' | 'T' | 'H' | '\\') => @input.next() is not none
    some('"') => {
      inside = @enclosed(`"`, ascii_set("\"\n")) else return false
      @notation.quoted.push(inside)
      true
    }
    some('!') =>
      not @input.rest.starts_with("!!") and @enclosed("!", ascii_set("!| \t\r\n")) is not none
    else => false
  }
}

// If an information line starts here, or the same in square brackets, returns its letter and where
// it ends.
inline fn Reader.field_ahead(self) -> (u8, Size)? {
  (start, rest) = (@input.offset(), @input.rest)
  if rest.strip_prefix("[") is some(inside) {
    letter = try field_letter(inside)
    closing = try rest.find_in(ascii_set("]\n"))
    return if rest[closing] == ']' { (letter, start + closing + 1) } else { none }
  }

  if start > 0 and @input.text[start - 1] != '\n' { return none }
  letter = try field_letter(rest)
  (letter, start + rest.cut('\n').0.trim_end().size)
}

fn Reader.skip_to(edit self, end: Size) {
  while @input.offset() < end { _ = @input.next() }
}

// Reads an opening mark and all up to `closing`, and returns where the text between them is.
// Returns none, having read nothing, if another of the `stops` comes first.
fn Reader.enclosed(edit self, closing: Str, stops: AsciiSet) -> Span? {
  var ahead = copy @input
  _ = ahead.next()
  start = ahead.offset()
  inside = ahead.eat_until_one_of(stops)
  if not ahead.eat(closing) { return none }
  @input = ahead
  Span { start, end: start + inside.size }
}

// With no number, the parenthesis only opens a slur.
fn Reader.tuplet(edit self) -> Symbol? {
  number = @input.eat_while(digits)
  if number.is_empty() { return none }
  size = number.to_int() else fail Problem.bad_tuplet
  :tuplet(TupletSize.of(size) else fail Problem.bad_tuplet)
}

// Whatever else is in the braces is skipped, so that none of it can be taken for melody.
fn Reader.grace_notes(edit self) -> Symbol {
  while @input.peek_byte() is not (none | some('}' | '{' | '|' | ':' | '%')) {
    if @aside() { continue }
    if @field_ahead() is not none { break }
    if @note() is none { _ = @input.next() }
  }

  if not @input.eat("}") { fail Problem.unclosed_grace }
  :grace_notes
}

fn Reader.ending_or_double_stop(edit self) -> Symbol {
  if @ending() is some(sign) { return :bar_line(sign) }

  // As in ABC, the first note gives the length, and a number after the bracket multiplies it.
  var notes: List<Note> = [@note_in_stop() else fail Problem.unclosed_stop]
  inner_length = @length()
  while @note_in_stop() is some(note) {
    notes.push(note)
    _ = @length()
  }

  if not @input.eat("]") { fail Problem.unclosed_stop }
  :sound(Sound { notes, length: inner_length.times(@length()) else fail Problem.bad_length })
}

fn Reader.note_in_stop(edit self) -> Note? {
  while @aside() {}
  @note()
}

// `already_read` is the start of the bar line, if the caller has taken that.
fn Reader.bar_line(edit self, already_read: Str) -> BarLine {
  marks = "{already_read}{@input.eat_while(ascii_set("|:"))}"
  if marks == ":" { fail Problem.unknown }
  line = BarLine {
    ends_repeat: marks.starts_with(":"),
    starts_repeat: marks.ends_with(":"),
    is_double: marks.contains("||"),
    is_final: @input.eat("]"),
  }

  if @ending() is some(sign) { line.merged_with(sign) } else { line }
}

// Reads an ending's number, such as 1, or a list such as 1,3.
fn Reader.ending(edit self) -> BarLine? {
  number = @input.eat_while(digits)
  if number.is_empty() { return none }
  @input.skip_while(ascii_set("0123456789,-"))
  BarLine { starts_ending: true, starts_first_ending: number == "1" }
}

// Returns none, having read nothing, if no note starts here.
fn Reader.note(edit self) -> Note? {
  start = @input.offset()
  accidental = @accidental()
  byte = @input.peek_byte()
  letter = if byte is some(found) { Letter.read(found) } else { none }
  if letter is not some(known) {
    if accidental is none { return none }
    fail Problem.no_letter
  }

  _ = @input.next()
  marks = @input.eat_while(ascii_set("',"))
  octave = (if byte is some('a'..='g') { 1 } else { 0 }) + marks.count("'") - marks.count(",")
  note = Note { step: Int(known) + 7 * octave, accidental }
  @notation.notes.push((note, @span_from(start)))
  note
}

pub fn Note.written(self) -> Text {
  sign = if @accidental is some(accidental) { accidental_sign(accidental) } else { "" }
  letter = pitch.letter_at(@step)
  octave = @step.floor_div(7)
  if octave > 0 {
    "{sign}{letter.name}{"'".repeat(octave - 1)}"
  } else {
    "{sign}{letter.symbol}{",".repeat(-octave)}"
  }
}

table accidental_sign(alteration: Alteration) -> Str {
  -2 => "__"
  -1 => "_"
  0  => "="
  1  => "^"
  2  => "^^"
}

fn Reader.accidental(edit self) -> Alteration? {
  longest_first: [Alteration; 5] = [2, -2, 1, -1, 0]
  for alteration in longest_first {
    if @input.eat(accidental_sign(alteration)) { return alteration }
  }

  none
}

// Reads a length such as 2, 3/2, /4, / or //. With nothing written, it's 1.
fn Reader.length(edit self) -> Fraction {
  written = @input.eat_while(ascii_set("0123456789/"))
  length_of(written) else fail Problem.bad_length
}

fn length_of(written: Str) -> Fraction? {
  var length = fraction.one
  for index, part in written.split('/').list() {
    is_divisor = index > 0
    number = if not part.is_empty() { try part.to_int() } else if is_divisor { 2 } else { 1 }
    term = try fraction.Bottom.of(number)
    factor = if is_divisor { Fraction { top: 1, bottom: term } } else { Fraction { top: term } }
    length = try length.times(factor)
  }

  length
}
