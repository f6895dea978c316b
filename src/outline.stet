// Reduces a melody to the notes on its strong beats, and those to intervals.
import ./bar_check { Verdict }
import ./fraction { Fraction }
import ./meter { Meter }
import ./notation { Note, Symbol }
import ./pitch { Alteration, Key, Pitch }
import ./rhythm { Bar }

part outline_rules

// The pitch that's heard at each symbol. That's the top note of a double stop, and during a rest
// it's the note before, so that A2z2 is the same melody as A4. It's none before the first note.
pub fn heard_pitches(symbols: [Symbol], key: Key) -> List<Pitch?> {
  claim result.size == symbols.size
  claim every at, top in result { is_top_of(top, ringing_before(symbols, key, at + 1)) }

  var heard = List<Pitch?>(), accidentals = Map<Int, Alteration>()
  var ringing = List<Pitch>(), is_tied = false
  for at, symbol in symbols {
    invariant every step: Int { accidentals.get(step) == carried_to(symbols, at, step) }
    invariant ringing == ringing_before(symbols, key, at) and is_tied == is_tied_to(symbols, at)
    invariant heard.size == at
    invariant every done, top in heard { is_top_of(top, ringing_before(symbols, key, done + 1)) }

    match symbol {
      :sound(sound) => {
        tied = if is_tied { copy ringing } else { [] }
        if not sound.notes.is_empty() { ringing.clear() }
        for count, note in sound.notes {
          invariant every step: Int {
            accidentals.get(step)
              == (accidental_among(sound.notes, count, step) else carried_to(symbols, at, step))
          }

          invariant ringing
            == if sound.notes.is_empty() {
              ringing_before(symbols, key, at)
            } else {
              played(symbols, key, at, tied, count)
            }

          if note.accidental is some(accidental) { accidentals[note.step] = accidental }
          ringing.push(pitch_of(note, accidentals, tied, key))
        }

        is_tied = false
      }
      :tie => is_tied = true
      :bar_line(_) => accidentals.clear()
      :grace_notes | :tuplet(_) | :long_short | :short_long => {}
    }

    heard.push(ringing.max_by(pitch => pitch.semitones()))
  }

  heard
}

// An accidental lasts to the end of its bar, and through a tie into the next.
fn pitch_of(note: Note, accidentals: Map<Int, Alteration>, tied: [Pitch], key: Key) -> Pitch {
  alteration = accidentals.get(note.step)
    else tied.first_where(earlier => earlier.step == note.step)?.alteration
    else key.alteration_of(pitch.letter_at(note.step))
  Pitch { step: note.step, alteration }
}

// A strong beat: the bar that it's in, and the symbol that's being played on it.
pub data Beat { bar: Size, symbol: Size }

pub fn strong_beats(bars: [Bar], verdicts: [Verdict], meter: Meter) -> List<Beat> {
  var beats = List<Beat>()
  times = meter.strong_beats()
  for at, bar in bars {
    for time in times {
      symbol = if verdicts[at] is :lead_in {
        played_in_lead_in(bar, time, meter.bar_length())
      } else {
        played_at(bar, time)
      }

      if symbol is some(found) { beats.push(Beat { bar: at, symbol: found }) }
    }
  }

  beats
}

fn played_at(bar: Bar, time: Fraction) -> Size? {
  if not time.is_below(bar.count.length) { return none }
  bar.count.notes.last_where(note => not time.is_below(note.start))?.symbol
}

// A lead-in is the end of a bar, so each of its notes is later by the length that's missing.
fn played_in_lead_in(bar: Bar, time: Fraction, full: Fraction) -> Size? {
  bar.count.notes.last_where(
    note => fraction.sum_is_at_most((note.start, full), (time, bar.count.length))
  )?.symbol
}

pub data StrongNote { bar: Size, symbol: Size, pitch: Pitch }

pub fn strong_notes(beats: [Beat], heard: [Pitch?]) -> List<StrongNote> {
  claim result == notes_on(beats, heard)

  beats.filter_map(beat => heard[beat.symbol].map(pitch => StrongNote {
    bar: beat.bar,
    symbol: beat.symbol,
    pitch,
  }))
}

// Semitones upward, within an octave. Fiddlers drop a phrase by an octave to fit the strings, most
// of all in a new key, and it's still the same tune.
pub type Interval = u8 where it < 12

fn interval_between(from: Pitch, to: Pitch) -> Interval {
  claim result == (height(to) - height(from)).floor_mod(12)

  u8((to.semitones() - from.semitones()).floor_mod(12))
}

// The interval from each note to the next. It's all that the search for relatives sees of a tune.
pub fn intervals(notes: [StrongNote]) -> List<Interval> {
  claim result.size == max(notes.size - 1, 0)
  claim every at, interval in result {
    interval == (height(notes[at + 1].pitch) - height(notes[at].pitch)).floor_mod(12)
  }

  List.filled_by(
    max(notes.size - 1, 0),
    at => interval_between(notes[at].pitch, notes[at + 1].pitch),
  )
}

spec fn natural_height(step: Int) -> Int {
  opaque
  12 * step.floor_div(7) + [0, 2, 4, 5, 7, 9, 11][step.floor_mod(7)]
}

spec fn height(pitch: Pitch) -> Int { natural_height(pitch.step) + pitch.alteration }

// Each note may also be moved by its own number of octaves, and be spelled in any way.
pub proof fn a_new_key_keeps_the_intervals(notes: [StrongNote], moved: [StrongNote], shift: Int) {
  require moved.size == notes.size
  require every at in 0..notes.size {
    (height(moved[at].pitch) - height(notes[at].pitch) - shift).floor_mod(12) == 0
  }

  claim intervals(moved) == intervals(notes)
}
