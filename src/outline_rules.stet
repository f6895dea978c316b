// What's heard of the written notes, and the proof that all of it moves with the key.
part of outline

// The last accidental on that step among the first `count` notes of a double stop.
spec fn accidental_among(notes: [Note], count: Int, step: Int) -> Alteration? {
  if count <= 0 or count > notes.size { return none }
  note = notes[count - 1]
  if note.step == step and note.accidental is not none { return note.accidental }
  accidental_among(notes, count - 1, step)
}

// The last accidental on that step before the symbol `at`, in the same bar.
spec fn carried_to(symbols: [Symbol], at: Int, step: Int) -> Alteration? {
  if at <= 0 or at > symbols.size { return none }
  match symbols[at - 1] {
    :bar_line(_) => none
    :sound(sound) =>
      accidental_among(sound.notes, sound.notes.size, step) else carried_to(symbols, at - 1, step)
    else => carried_to(symbols, at - 1, step)
  }
}

spec fn is_tied_to(symbols: [Symbol], at: Int) -> Bool {
  if at <= 0 or at > symbols.size or symbols[at - 1] is :sound(_) { return false }
  symbols[at - 1] is :tie or is_tied_to(symbols, at - 1)
}

spec fn notes_of(symbol: Symbol) -> [Note] {
  if symbol is :sound(sound) { sound.notes } else { [] }
}

spec fn held_on(tied: [Pitch], step: Int) -> Alteration? {
  tied.first_where(earlier => earlier.step == step)?.alteration
}

// The pitches of the first `count` notes of the symbol `at`, if `tied` are held over to it.
spec fn played(symbols: [Symbol], key: Key, at: Int, tied: [Pitch], count: Int) -> [Pitch] {
  if at < 0 or at >= symbols.size { return [] }
  notes = notes_of(symbols[at])
  if count <= 0 or count > notes.size { return [] }
  step = notes[count - 1].step
  alteration = accidental_among(notes, count, step)
    else carried_to(symbols, at, step)
    else held_on(tied, step)
    else key.alteration_of(pitch.letter_at(step))
  played(symbols, key, at, tied, count - 1) + [Pitch { step, alteration }]
}

// The pitches that were last played before the symbol `at`.
spec fn ringing_before(symbols: [Symbol], key: Key, at: Int) -> [Pitch] {
  if at <= 0 or at > symbols.size { return [] }
  earlier = ringing_before(symbols, key, at - 1)
  count = notes_of(symbols[at - 1]).size
  if count == 0 { return earlier }
  played(symbols, key, at - 1, if is_tied_to(symbols, at - 1) { earlier } else { [] }, count)
}

spec fn is_top_of(heard: Pitch?, pitches: [Pitch]) -> Bool {
  top = heard else return pitches.size == 0
  pitches.has(top) and every other in pitches { height(other) <= height(top) }
}

// A change of key, which moves each note by `steps` on the staff and by `semitones` in sound.
pub spec data KeyChange { from: Key, to: Key, steps: Int, semitones: Int }

// How high a note is by its own accidental, or else by the key signature.
spec fn written_height(note: Note, key: Key) -> Int {
  height(Pitch {
    step: note.step,
    alteration: note.accidental else key.alteration_of(pitch.letter_at(note.step)),
  })
}

pub spec fn is_moved_note(note: Note, moved: Note, change: KeyChange) -> Bool {
  moved.step == note.step + change.steps
    and (moved.accidental is none) == (note.accidental is none)
    and written_height(moved, change.to) == written_height(note, change.from) + change.semitones
}

// Whether `moved` is the same tune, written note for note in another key.
pub spec fn is_moved(symbols: [Symbol], moved: [Symbol], change: KeyChange) -> Bool {
  moved.size == symbols.size and every at in 0..symbols.size {
    has_same_rhythm(symbols[at], moved[at])
      and are_moved_notes(notes_of(symbols[at]), notes_of(moved[at]), change)
  }
}

pub spec fn has_same_rhythm(a: Symbol, b: Symbol) -> Bool {
  if a is :sound(first) { b is :sound(second) and first.length == second.length } else { a == b }
}

spec fn are_moved_notes(notes: [Note], moved: [Note], change: KeyChange) -> Bool {
  moved.size == notes.size
    and every at in 0..notes.size { is_moved_note(notes[at], moved[at], change) }
}

spec fn are_moved_pitches(pitches: [Pitch], moved: [Pitch], change: KeyChange) -> Bool {
  moved.size == pitches.size and every at in 0..pitches.size {
    moved[at].step == pitches[at].step + change.steps
      and height(moved[at]) == height(pitches[at]) + change.semitones
  }
}

// Whether an accidental on that step has its counterpart in the new key, or neither has one.
spec fn is_moved_accidental(
  accidental: Alteration?,
  moved: Alteration?,
  step: Int,
  change: KeyChange,
) -> Bool {
  before = accidental else return moved is none
  moved is some(after)
    and natural_height(step + change.steps) + after
      == natural_height(step) + before + change.semitones
}

proof fn accidentals_move(notes: [Note], moved: [Note], change: KeyChange, count: Int, step: Int) {
  require are_moved_notes(notes, moved, change)

  claim is_moved_accidental(
    accidental_among(notes, count, step),
    accidental_among(moved, count, step + change.steps),
    step,
    change,
  )

  if count > 0 { accidentals_move(notes, moved, change, count - 1, step) }
}

proof fn carried_accidentals_move(
  symbols: [Symbol],
  moved: [Symbol],
  change: KeyChange,
  at: Int,
  step: Int,
) {
  require is_moved(symbols, moved, change)

  claim is_moved_accidental(
    carried_to(symbols, at, step),
    carried_to(moved, at, step + change.steps),
    step,
    change,
  )

  if 0 < at <= symbols.size {
    carried_accidentals_move(symbols, moved, change, at - 1, step)
    notes = notes_of(symbols[at - 1])
    accidentals_move(notes, notes_of(moved[at - 1]), change, notes.size, step)
  }
}

proof fn played_pitches_move(
  symbols: [Symbol],
  moved: [Symbol],
  change: KeyChange,
  at: Int,
  tied: [Pitch],
  moved_tied: [Pitch],
  count: Int,
) {
  require is_moved(symbols, moved, change) and are_moved_pitches(tied, moved_tied, change)
  require 0 <= at < symbols.size and count <= notes_of(symbols[at]).size

  claim are_moved_pitches(
    played(symbols, change.from, at, tied, count),
    played(moved, change.to, at, moved_tied, count),
    change,
  )

  if count > 0 {
    played_pitches_move(symbols, moved, change, at, tied, moved_tied, count - 1)
    step = notes_of(symbols[at])[count - 1].step
    accidentals_move(notes_of(symbols[at]), notes_of(moved[at]), change, count, step)
    carried_accidentals_move(symbols, moved, change, at, step)
  }
}

proof fn ringing_pitches_move(symbols: [Symbol], moved: [Symbol], change: KeyChange, at: Int) {
  require is_moved(symbols, moved, change)

  claim are_moved_pitches(
    ringing_before(symbols, change.from, at),
    ringing_before(moved, change.to, at),
    change,
  )

  if 0 < at <= symbols.size {
    ringing_pitches_move(symbols, moved, change, at - 1)
    tied = if is_tied_to(symbols, at - 1) {
      ringing_before(symbols, change.from, at - 1)
    } else {
      []
    }

    moved_tied = if is_tied_to(moved, at - 1) {
      ringing_before(moved, change.to, at - 1)
    } else {
      []
    }

    played_pitches_move(
      symbols,
      moved,
      change,
      at - 1,
      tied,
      moved_tied,
      notes_of(symbols[at - 1]).size,
    )
  }
}

spec fn is_higher_by(heard: Pitch?, moved: Pitch?, semitones: Int) -> Bool {
  before = heard else return moved is none
  moved is some(after) and height(after) == height(before) + semitones
}

pub spec fn are_higher_by(heard: [Pitch?], moved: [Pitch?], semitones: Int) -> Bool {
  moved.size == heard.size
    and every at in 0..heard.size { is_higher_by(heard[at], moved[at], semitones) }
}

pub proof fn all_that_is_heard_moves(symbols: [Symbol], moved: [Symbol], change: KeyChange) {
  require is_moved(symbols, moved, change)

  claim if heard_pitches(symbols, change.from) returns before {
    if heard_pitches(moved, change.to) returns after {
      are_higher_by(before, after, change.semitones)
    }
  }

  if heard_pitches(symbols, change.from) returns before {
    if heard_pitches(moved, change.to) returns after {
      prove every at in 0..before.size {
        is_higher_by(before[at], after[at], change.semitones)
      } by {
        ringing_pitches_move(symbols, moved, change, at + 1)
      }
    }
  }
}

pub spec fn notes_on(beats: [Beat], heard: [Pitch?]) -> [StrongNote] {
  beat = beats.last() else return []
  earlier = notes_on(beats[..beats.size - 1], heard)
  some(some(pitch)) = heard.get(beat.symbol) else return earlier
  earlier + [StrongNote { bar: beat.bar, symbol: beat.symbol, pitch }]
}

pub proof fn the_strong_notes_move(
  beats: [Beat],
  heard: [Pitch?],
  moved: [Pitch?],
  semitones: Int,
) {
  require are_higher_by(heard, moved, semitones)

  spec before = notes_on(beats, heard)
  spec after = notes_on(beats, moved)
  claim after.size == before.size
  claim every at in 0..before.size {
    height(after[at].pitch) == height(before[at].pitch) + semitones
  }

  if beats.size > 0 {
    the_strong_notes_move(beats[..beats.size - 1], heard, moved, semitones)
  }
}
