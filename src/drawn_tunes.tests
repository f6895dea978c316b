// Invents well-made tunes as sounds, and writes them down in any key. What a tune should read as is
// known from how it was made, so none of this uses the program's counting, keys or transposing.
import random { Rng }
import ./bar_check { Verdict }
import ./meter { Meter }
import ./pitch { Key, Mode }
import ./tune { Tune }

// A count is what the meter's bottom number names.
const ticks_per_count = 60

// Each of a figure's notes is written as `written` ticks, and they last as long as `played` says.
data Figure { sign: Text = "", between: Text = "", written: Int, played: List<Int> }

const figures: List<Figure> = [
  Figure { written: 60, played: [60] },
  Figure { written: 120, played: [120] },
  Figure { written: 30, played: [30, 30] },
  Figure { between: ">", written: 60, played: [90, 30] },
  Figure { between: "<", written: 60, played: [30, 90] },
  Figure { sign: "(2", written: 60, played: [90, 90] },
  Figure { sign: "(3", written: 30, played: [20, 20, 20] },
  Figure { sign: "(3", written: 60, played: [40, 40, 40] },
  Figure { sign: "(4", written: 60, played: [45, 45, 45, 45] },
]

// Heights are in semitones above the keynote. With so few, an accidental often meets another note
// on its line.
const heights = [-1, 0, 1, 3, 4, 7, 11, 12, 13]

// A rest has no heights, and nor has a sound that's tied to the one before.
data Sound { heights: List<Int>, is_tied: Bool, ticks: Int }
data Group { figure: Figure, sounds: List<Sound> }
data DrawnBar { groups: List<Group>, counts: Int, verdict: Verdict, closing: Text = "|" }

pub type DrawnTune { meter: Meter, bars: List<DrawnBar> = [], can_tie: Bool = false }

const opening_signs: List<Text> = ["||", "|:", "|\n|:", "||\n|"]
const closing_signs: List<Text> = [":|", "::", ":|\n|:", "|]"]

// Each part may have a lead-in on either side of its sign, and may end short to complete one.
pub fn DrawnTune.new(edit rng: Rng, meter: Meter) -> DrawnTune {
  whole = meter.signature.count
  var drawn = DrawnTune { meter }, lead_in = rng.below(whole), needs_completing = false
  if lead_in > 0 { drawn.add_bar(edit rng, lead_in, :lead_in) }

  for parts_left in reverse 0..4 {
    for _ in 0..2 + rng.below(2) { drawn.add_bar(edit rng, whole, :full) }
    next_lead_in = if parts_left > 0 { rng.below(whole) } else { 0 }
    missing = if needs_completing { lead_in } else { [0, lead_in, next_lead_in][rng.below(3)] }
    if missing > 0 { drawn.add_bar(edit rng, whole - missing, :completing) }

    is_outside = next_lead_in > 0 and rng.below(2) == 0
    if not is_outside {
      drawn.close_with((opening_signs + closing_signs)[rng.below(8)])
    }

    if next_lead_in > 0 { drawn.add_bar(edit rng, next_lead_in, :lead_in) }
    if is_outside { drawn.close_with(opening_signs[rng.below(4)]) }

    needs_completing = is_outside and missing != next_lead_in
    lead_in = next_lead_in
  }

  drawn
}

fn DrawnTune.close_with(edit self, sign: Str) { @bars[@bars.size - 1].closing = sign }

fn DrawnTune.add_bar(edit self, edit rng: Rng, counts: Int, verdict: Verdict) {
  var groups = List<Group>(), left = counts * ticks_per_count
  while left > 0 {
    figure = figures[rng.below(figures.size)]
    if figure.played.sum() > left { continue }
    left -= figure.played.sum()

    var sounds = List<Sound>()
    for ticks in figure.played { sounds.push(@next_sound(edit rng, ticks)) }
    groups.push(Group { figure, sounds })
  }

  @bars.push(DrawnBar { groups, counts, verdict })
}

fn DrawnTune.next_sound(edit self, edit rng: Rng, ticks: Int) -> Sound {
  if @can_tie and rng.below(4) == 0 { return Sound { heights: [], is_tied: true, ticks } }

  // A double stop's notes are too far apart to share a line, and come in either order.
  height = heights[rng.below(heights.size)]
  played: List<Int> = match rng.below(8) {
    0 => []
    1 => [height, height + 9]
    2 => [height, height - 9]
    else => [height]
  }

  @can_tie = not played.is_empty()
  Sound { heights: played, is_tied: false, ticks }
}

// A short last bar that leads straight into a whole one is also that part's lead-in, if a later bar
// happens to complete it. Both readings are right, so this adopts the one that the editor chose.
pub fn DrawnTune.settle_double_readings(edit self, found: [Verdict]) {
  for at in 0..@bars.size - 1 {
    has_two = @bars[at].verdict is :completing
      and opening_signs.has(@bars[at].closing)
      and @bars[at + 1].verdict is :full
    if has_two and found.get(at) == :lead_in { @bars[at].verdict = :lead_in }
  }
}

pub fn DrawnTune.verdicts(self) -> List<Verdict> { @bars.map(bar => bar.verdict) }

// Plays the tune through, and listens at each count that's a strong beat.
pub fn DrawnTune.intervals(self) -> List<Int> {
  whole = @meter.signature.count
  var on_beats = List<Int>(), top: Int? = none
  for bar in @bars {
    var count = if bar.verdict is :lead_in { whole - bar.counts } else { 0 }
    var tick = count * ticks_per_count
    for sound in bar.groups.flat_map(group => copy group.sounds) {
      top = sound.heights.max() else top
      tick += sound.ticks
      while count * ticks_per_count < tick {
        if is_strong(count, whole) and top is some(height) { on_beats.push(height) }
        count += 1
      }
    }
  }

  List.filled_by(max(on_beats.size - 1, 0), at => (on_beats[at + 1] - on_beats[at]).floor_mod(12))
}

fn is_strong(count: Int, whole: Int) -> Bool {
  if whole >= 6 and whole % 3 == 0 { count % 3 == 0 } else { count == 0 or 2 * count == whole }
}

// Its spellings and grace notes are chosen afresh each time.
pub fn DrawnTune.written_in(self, edit rng: Rng, key: Key, has_grace_notes: Bool) -> Tune {
  var writer = Writer { key, has_grace_notes }
  for bar in @bars {
    for group in bar.groups {
      length = "{group.figure.written * @meter.unit.per_whole}/{ticks_per_count * @meter.signature.value.per_whole}"
      for at, sound in group.sounds {
        writer.add(edit rng, if at == 0 { group.figure.sign } else { group.figure.between })
        writer.add_sound(edit rng, sound, length)
      }
    }

    writer.add(edit rng, "{bar.closing} ")
    writer.accidentals.clear()
  }

  Tune {
    key: key.name(),
    meter: "{@meter.signature.count}/{@meter.signature.value.per_whole}",
    unit: "1/{@meter.unit.per_whole}",
    notes: writer.text,
  }
}

// `steps` are the lines of the last sound, and `sound_end` is where that ends in the text.
type Writer {
  key: Key,
  has_grace_notes: Bool,
  text: Text = "",
  accidentals: Map<Int, Int> = Map(),
  steps: List<Int> = [],
  sound_end: Size = 0,
}

fn Writer.add(edit self, edit rng: Rng, symbol: Str) {
  if @has_grace_notes and rng.below(3) == 0 {
    @text += "\{{accidental_signs[rng.below(5)]}{letter_on(rng.below(14))}}"
  }

  @text += symbol
}

fn Writer.add_sound(edit self, edit rng: Rng, sound: Sound, length: Str) {
  var notes = List<Text>()
  if sound.is_tied {
    @text.insert(@sound_end, "-")
    notes = @steps.map(step => letter_on(step))
  } else {
    @steps.clear()
    for height in sound.heights { notes.push(@spell(edit rng, keynote_height(@key) + height)) }
  }

  @add(edit rng, match notes {
    [] => "z{length}"
    [note] => "{note}{length}"
    else => "[{notes.join("")}]{length}"
  })

  @sound_end = @text.size
}

// Usually picks a line that needs no accidental, if there is one.
fn Writer.spell(edit self, edit rng: Rng, height: Int) -> Text {
  near = List
    .filled_by(7, at => height * 7 / 12 - 3 + at)
    .filter(step => (height - white_key(step)).abs() <= 2)
  if rng.below(5) > 0 and near.first_where(step => @height_on(step) == height) is some(step) {
    @steps.push(step)
    return letter_on(step)
  }

  step = near[rng.below(near.size)]
  @steps.push(step)
  @accidentals[step] = height - white_key(step)
  "{accidental_signs[height - white_key(step) + 2]}{letter_on(step)}"
}

// What a plain letter on that line would sound as.
fn Writer.height_on(self, step: Int) -> Int {
  if @accidentals.get(step) is some(accidental) { return white_key(step) + accidental }
  start = white_keynote(@key.mode)
  keynote_height(@key) + white_key(start + step - Int(@key.letter)) - white_key(start)
}

// Each mode is the piano's white keys, starting this many above C.
table white_keynote(mode: Mode) -> Int {
  :major      => 0
  :dorian     => 1
  :phrygian   => 2
  :lydian     => 3
  :mixolydian => 4
  :minor      => 5
  :locrian    => 6
}

const accidental_signs: List<Text> = ["__", "_", "=", "^", "^^"]

fn white_key(step: Int) -> Int { (12 * step + 5).floor_div(7) }

fn keynote_height(key: Key) -> Int { white_key(Int(key.letter)) + key.alteration }

fn letter_on(step: Int) -> Text {
  octave = step.floor_div(7)
  if octave > 0 { return "{Char("cdefgab"[step % 7])}{"'".repeat(octave - 1)}" }
  "{Char("CDEFGAB"[step.floor_mod(7)])}{",".repeat(-octave)}"
}
