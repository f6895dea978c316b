// Rewrites a tune in another key. Only the letters and accidentals of its notes and chord names
// change, so her spacing, ornaments and other text are kept.
import ./chord { Chord }
import ./notation { Note }
import ./outline { KeyChange }
import ./pitch { Alteration, Key, Pitch }
import ./tune { Tune }

pub type Direction = up | down | nearest

pub table Refusal | message: Str {
  unreadable      | "Mend what can't be read before moving the tune."
  too_remote      | "That key would need a triple sharp or flat."
}

// The tune keeps its mode, so only the tonic of `target` counts.
pub fn destination(from: Key, target: Key) -> Key { Key { ..target, mode: from.mode } }

pub fn moved(original: Tune, target: Key, direction: Direction) -> Tune {
  from = Key.read(original.key) else fail Refusal.unreadable
  written = notation.read(original.notes)
  if not written.slips.is_empty() { fail Refusal.unreadable }

  to = destination(from, target)
  move = move_between(from, to, direction)
  var edits = written.notes.map(((note, span)) => {
    (span, (moved_note(note, move) else fail Refusal.too_remote).written())
  })

  for span in written.quoted {
    found = Chord.read(original.notes[span.start..span.end]) else continue
    edits.push((span, (moved_chord(found, move) else fail Refusal.too_remote).name()))
  }

  edits.sort_by(((span, _)) => span.start)
  var notes = "", copied = 0
  for (span, text) in edits {
    notes += original.notes[copied..span.start]
    notes += text
    copied = span.end
  }

  Tune { ..original, key: to.name(), notes: notes + original.notes[copied..] }
}

// How far each note goes, on the staff and in sound.
data Move { steps: Int, semitones: Int }

// Up or down to the key that it's already in is an octave.
fn move_between(from: Key, to: Key, direction: Direction) -> Move {
  steps_up = (to.tonic().step - from.tonic().step).floor_mod(7)
  rise = to.alteration - from.alteration
  steps = match direction {
    :up => if steps_up == 0 and rise <= 0 { 7 } else { steps_up }
    :down => if steps_up == 0 and rise < 0 { 0 } else { steps_up - 7 }
    :nearest => if steps_up <= 3 { steps_up } else { steps_up - 7 }
  }

  new_tonic = Pitch { step: from.tonic().step + steps, alteration: to.alteration }
  Move { steps, semitones: new_tonic.semitones() - from.tonic().semitones() }
}

// A note with no accidental needs none afterward, since the key signature moves with it.
fn moved_note(note: Note, move: Move) -> Note? {
  step = note.step + move.steps
  accidental = note.accidental else return Note { step }
  wanted = Pitch { step: note.step, alteration: accidental }.semitones() + move.semitones
  Note { step, accidental: try Alteration.of(wanted - Pitch { step, alteration: 0 }.semitones()) }
}

fn moved_chord(original: Chord, move: Move) -> Chord? {
  bass = if original.bass is some(low) { some(try moved_pitch(low, move)) } else { none }
  Chord { ..original, root: try moved_pitch(original.root, move), bass }
}

// No key signature applies to a chord name, so its notes move as those with accidentals do.
fn moved_pitch(from: Pitch, move: Move) -> Pitch? {
  claim if result is some(to) {
    to.step == from.step + move.steps and to.semitones() == from.semitones() + move.semitones
  }

  note = try moved_note(Note { step: from.step, accidental: from.alteration }, move)
  Pitch { step: note.step, alteration: note.accidental else panic("a note keeps its accidental") }
}

// What the key signature, or else the note's own accidental, makes of it.
fn sounding(note: Note, key: Key) -> Pitch {
  Pitch {
    step: note.step,
    alteration: note.accidental else key.alteration_of(pitch.letter_at(note.step)),
  }
}

pub proof fn every_note_moves_the_same_distance(
  note: Note,
  from: Key,
  target: Key,
  direction: Direction,
) {
  require -1_000_000 <= note.step <= 1_000_000

  spec to = destination(from, target)
  spec move = move_between(from, to, direction)
  claim if moved_note(note, move) is some(new) {
    sounding(new, to).semitones() == sounding(note, from).semitones() + move.semitones
  }

  // That's what a_new_key_changes_no_verdict_or_interval asks of each note.
  claim if moved_note(note, move) is some(new) {
    outline.is_moved_note(note, new, KeyChange {
      from,
      to,
      steps: move.steps,
      semitones: move.semitones,
    })
  }

  // A key's notes are seven neighbors on the circle of fifths, and they all turn with the keynote.
  spec new_tonic = Pitch { step: from.tonic().step + move.steps, alteration: to.alteration }
  prove pitch.letter_at(new_tonic.step) == to.letter
  height_by_fifths(from.tonic())
  height_by_fifths(new_tonic)
  height_by_fifths(sounding(note, from))
  height_by_fifths(sounding(Note { step: note.step + move.steps }, to))
}

proof fn height_by_fifths(sound: Pitch) {
  claim 7 * sound.semitones()
    == 12 * sound.step + pitch.letter_at(sound.step).fifths + 7 * sound.alteration
}
