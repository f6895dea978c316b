// Everything that's worked out from a tune's symbols. Grace notes are taken out first, so nothing
// here can depend on them, and positions count only the other symbols.
import ./bar_check { Verdict }
import ./meter { Meter }
import ./notation { Symbol }
import ./rhythm { Rhythm }

pub data Analysis { rhythm: Rhythm, verdicts: List<Verdict> }

pub fn is_counted(symbol: Symbol) -> Bool { symbol is not :grace_notes }

pub fn analyze(symbols: [Symbol], meter: Meter) -> Analysis {
  analyze_counted(symbols.filter(symbol => is_counted(symbol)), meter)
}

fn analyze_counted(symbols: [Symbol], meter: Meter) -> Analysis {
  timing = rhythm.read(symbols, meter)
  verdicts =
    List.filled_by(timing.bars.size, at => bar_check.verdict(timing.bars, meter.bar_length(), at))
  Analysis { rhythm: timing, verdicts }
}

pub proof fn grace_notes_change_nothing(plain: [Symbol], graced: [Symbol], at: Size, meter: Meter) {
  require at <= plain.size and graced == plain[..at] + [Symbol.grace_notes] + plain[at..]

  claim analyze(graced, meter) == analyze(plain, meter)
}
