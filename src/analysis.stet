// Everything that's worked out from a tune's symbols. Grace notes are taken out first, so nothing
// here can depend on them, and positions count only the other symbols.
import ./bar_check { Verdict }
import ./endings { Source }
import ./meter { Meter }
import ./notation { Sound, Symbol }
import ./outline { KeyChange, StrongNote }
import ./pitch { Key }
import ./rhythm { Rhythm, Slip }

// `sources` is the tune with its endings written out, and the other fields' positions are in that.
pub data Analysis {
  sources: List<Source>,
  rhythm: Rhythm,
  verdicts: List<Verdict>,
  strong_notes: List<StrongNote>,
}

// The rhythm's slips, where they were typed. One in a shared start isn't repeated for each ending.
pub fn Analysis.typed_slips(self) -> List<Slip> {
  claim every slip in @rhythm.slips {
    any typed in result { is_typed_as(slip, typed, @sources) }
  }

  claim every typed in result {
    any slip in @rhythm.slips { is_typed_as(slip, typed, @sources) }
  }

  Set.of(@rhythm.slips.map(slip => Slip { ..slip, symbol: @sources[slip.symbol].symbol })).keys()
}

spec fn is_typed_as(slip: Slip, typed: Slip, sources: [Source]) -> Bool {
  typed.problem == slip.problem and sources.get(slip.symbol)?.symbol == typed.symbol
}

pub fn is_counted(symbol: Symbol) -> Bool { symbol is not :grace_notes }

pub fn analyze(take symbols: List<Symbol>, key: Key, meter: Meter) -> Analysis {
  spec unpitched = counted(old symbols).map(symbol => without_pitch(symbol))
  claim result.sources == endings.written_out(unpitched, meter)
  claim result.rhythm == rhythm.read(in_order(unpitched, result.sources), meter)
  claim result.verdicts == bar_check.verdicts(result.rhythm.bars, meter.bar_length())

  symbols.retain(symbol => is_counted(symbol))
  analyze_counted(symbols, key, meter)
}

// The bars are counted with every note as a rest, so that no key can change them or their beats.
fn without_pitch(symbol: Symbol) -> Symbol {
  claim outline.has_same_rhythm(symbol, result)

  if symbol is :sound(sound) { :sound(Sound { notes: [], length: sound.length }) } else { symbol }
}

fn in_order(symbols: [Symbol], sources: [Source]) -> List<Symbol> {
  sources.map(source => symbols[source.symbol])
}

fn analyze_counted(symbols: [Symbol], key: Key, meter: Meter) -> Analysis {
  unpitched = symbols.map(symbol => without_pitch(symbol))
  sources = endings.written_out(unpitched, meter)
  timing = rhythm.read(in_order(unpitched, sources), meter)
  verdicts = bar_check.verdicts(timing.bars, meter.bar_length())
  beats = outline.strong_beats(timing.bars, verdicts, meter)
  strong_notes = outline.strong_notes(beats, outline.heard_pitches(in_order(symbols, sources), key))
  Analysis { sources, rhythm: timing, verdicts, strong_notes }
}

pub proof fn grace_notes_change_nothing(
  plain: [Symbol],
  graced: [Symbol],
  at: Size,
  key: Key,
  meter: Meter,
) {
  require at <= plain.size and graced == plain[..at] + [Symbol.grace_notes] + plain[at..]

  claim if analyze(plain, key, meter) returns before {
    if analyze(graced, key, meter) returns after { after == before }
  }
}

pub spec fn counted(symbols: [Symbol]) -> [Symbol] {
  symbols.filter(symbol => symbol is not :grace_notes)
}

// Either tune may also have any grace notes of its own.
pub proof fn a_new_key_changes_no_verdict_or_interval(
  symbols: [Symbol],
  moved: [Symbol],
  change: KeyChange,
  meter: Meter,
) {
  require outline.is_moved(counted(symbols), counted(moved), change)

  claim if analyze(symbols, change.from, meter) returns before {
    if analyze(moved, change.to, meter) returns after {
      after.verdicts == before.verdicts
        and outline.intervals(after.strong_notes) == outline.intervals(before.strong_notes)
    }
  }

  if analyze(symbols, change.from, meter) returns before {
    if analyze(moved, change.to, meter) returns after {
      prove counted(moved).map(symbol => without_pitch(symbol))
        == counted(symbols).map(symbol => without_pitch(symbol))
      prove after.rhythm == before.rhythm and after.verdicts == before.verdicts
      spec in_full = in_order(counted(symbols), before.sources)
      spec moved_in_full = in_order(counted(moved), before.sources)
      outline.all_that_is_heard_moves(in_full, moved_in_full, change)
      outline.the_strong_notes_move(
        outline.strong_beats(before.rhythm.bars, before.verdicts, meter),
        outline.heard_pitches(in_full, change.from),
        outline.heard_pitches(moved_in_full, change.to),
        change.semitones,
      )
      outline.a_new_key_keeps_the_intervals(
        before.strong_notes, after.strong_notes, change.semitones,
      )
    }
  }
}
