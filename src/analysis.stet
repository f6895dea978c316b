// Everything that's worked out from a tune's symbols. Grace notes are taken out first, so nothing
// here can depend on them, and positions count only the other symbols.
import ./bar_check { Verdict }
import ./meter { Meter }
import ./notation { Symbol }
import ./outline { StrongNote }
import ./pitch { Key }
import ./rhythm { Rhythm }

pub data Analysis { rhythm: Rhythm, verdicts: List<Verdict>, strong_notes: List<StrongNote> }

pub fn is_counted(symbol: Symbol) -> Bool { symbol is not :grace_notes }

pub fn analyze(symbols: [Symbol], key: Key, meter: Meter) -> Analysis {
  analyze_counted(symbols.filter(symbol => is_counted(symbol)), key, meter)
}

fn analyze_counted(symbols: [Symbol], key: Key, meter: Meter) -> Analysis {
  timing = rhythm.read(symbols, meter)
  verdicts = bar_check.verdicts(timing.bars, meter.bar_length())
  beats = outline.strong_beats(timing.bars, verdicts, meter)
  strong_notes = outline.strong_notes(beats, outline.heard_pitches(symbols, key))
  Analysis { rhythm: timing, verdicts, strong_notes }
}

pub proof fn grace_notes_change_nothing(
  plain: [Symbol],
  graced: [Symbol],
  at: Size,
  key: Key,
  meter: Meter,
) {
  require at <= plain.size and graced == plain[..at] + [Symbol.grace_notes] + plain[at..]

  claim if analyze(plain, key, meter) returns before {
    if analyze(graced, key, meter) returns after { after == before }
  }
}
