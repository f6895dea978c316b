// A tune as it's typed, and what the editor has to say about it.
import ./analysis { Analysis }
import ./bar_check { Verdict }
import ./fraction { Fraction }
import ./meter { Meter, NoteValue, Signature }
import ./notation { Notation, Slip, Span, Token }
import ./outline { Interval }
import ./pitch { Key, Pitch }

pub data Tune {
  title: Text = "",
  key: Text = "D",
  meter: Text = "4/4",
  unit: Text = "1/8",
  notes: Text = "",
}

pub table BadHeading | message: Str {
  key                | "The key should be like G, Bb, F#m, Ador or Dmix."
  meter              | "The meter should be like 4/4, 6/8 or C|."
  unit               | "The unit should be 1/2, 1/4, 1/8, 1/16 or 1/32."
}

// Musicians don't number lead-ins, so one has the number of the bar that it leads into.
pub data Bar { number: Int, verdict: Verdict, length: Fraction, span: Span }

// One that isn't a mistake is only a question.
pub data Remark { message: Text, span: Span, is_mistake: Bool = true }

pub data StrongNote { bar: Size, pitch: Pitch, span: Span }

// `remarks` are in the order of the text.
pub data Reading {
  key: Key,
  meter: Meter,
  bars: List<Bar>,
  remarks: List<Remark>,
  strong_notes: List<StrongNote>,
  intervals: List<Interval>,
}

pub fn Tune.read(self) -> Reading {
  claim succeeds
    == (Key.read(@key) is not none
      and Signature.read(@meter) is not none
      and NoteValue.read(@unit) is not none)
  claim if succeeds {
    Key.read(@key) == result.key
      and Signature.read(@meter) == result.meter.signature
      and NoteValue.read(@unit) == result.meter.unit
  }

  // What's proved of the analysis holds of the reading, and nothing else is called a mistake.
  claim if succeeds and analysis_of(notation.read(@notes), result.key, result.meter) returns found {
    result.intervals == outline.intervals(found.strong_notes)
      and are_bars_of(result.bars, found)
      and result.mistake_count()
        == notation.read(@notes).slips.size
          + found.rhythm.slips.size
          + result.bars.count(bar => is_wrong(bar))
  }

  claim if succeeds {
    every bar in result.bars {
      if is_wrong(bar) { is_pointed_out(bar, result.remarks) }
    }
  }

  key = Key.read(@key) else fail BadHeading.key
  meter = Meter {
    signature: Signature.read(@meter) else fail BadHeading.meter,
    unit: NoteValue.read(@unit) else fail BadHeading.unit,
  }

  written = notation.read(@notes)
  found = analysis_of(written, key, meter)
  counted = written.tokens.filter(token => analysis.is_counted(token.symbol))
  bars = numbered_bars(found, counted)
  slips = written.slips + found.rhythm.slips.map(slip => Slip {
    problem: slip.problem,
    span: counted[slip.symbol].span,
  })

  doubtful = bar_check.doubtful_lead_ins(found.rhythm.bars, meter.bar_length())
  Reading {
    key,
    meter,
    bars,
    remarks: remarks_on(@notes, slips, bars, doubtful, meter),
    strong_notes: found.strong_notes.map(note => StrongNote {
      bar: note.bar,
      pitch: note.pitch,
      span: counted[note.symbol].span,
    }),
    intervals: outline.intervals(found.strong_notes),
  }
}

fn analysis_of(written: Notation, key: Key, meter: Meter) -> Analysis {
  analysis.analyze(written.tokens.map(token => token.symbol), key, meter)
}

spec fn is_wrong(bar: Bar) -> Bool { bar.verdict is :too_short | :too_long }

spec fn is_pointed_out(bar: Bar, remarks: [Remark]) -> Bool {
  any remark in remarks { remark.is_mistake and remark.span == bar.span }
}

spec fn are_bars_of(bars: [Bar], found: Analysis) -> Bool {
  bars.size == found.rhythm.bars.size and every at, bar in bars {
    found.verdicts.get(at) == bar.verdict and bar.length == found.rhythm.bars[at].count.length
  }
}

// The bar that this place in the text is in, or else the one before it.
pub fn Reading.bar_at(self, offset: Size) -> Size? {
  @bars.find_last_where(bar => bar.span.start <= offset)
}

pub fn Reading.mistake_count(self) -> Int { @remarks.count(remark => remark.is_mistake) }

fn numbered_bars(found: Analysis, counted: [Token]) -> List<Bar> {
  claim are_bars_of(result, found)

  var bars = List<Bar>(), number = 1
  for at, bar in found.rhythm.bars {
    verdict = found.verdicts[at]
    span = Span { start: counted[bar.first].span.start, end: counted[bar.end - 1].span.end }
    bars.push(Bar { number, verdict, length: bar.count.length, span })
    if verdict is not :lead_in { number += 1 }
  }

  bars
}

fn remarks_on(
  notes: Str,
  slips: [Slip],
  bars: [Bar],
  doubtful: [Size],
  meter: Meter,
) -> List<Remark> {
  claim result.count(remark => remark.is_mistake) == slips.size + bars.count(bar => is_wrong(bar))
  claim every bar in bars {
    if is_wrong(bar) { is_pointed_out(bar, result) }
  }

  var remarks = List<Remark>()
  for slip in slips { remarks.push(slip_remark(notes, slip)) }
  for bar in bars {
    if bar.verdict.is_mistake { remarks.push(length_remark(bar, meter)) }
  }

  for at in doubtful { remarks.push(lead_in_remark(bars[at], meter)) }
  remarks.sort_by(remark => remark.span.start)
  remarks
}

fn slip_remark(notes: Str, slip: Slip) -> Remark {
  Remark {
    message: "\"{notes[slip.span.start..slip.span.end]}\" {slip.problem.message}.",
    span: slip.span,
  }
}

// Such as "7 of 8 eighths".
pub fn Bar.count_in(self, meter: Meter) -> Text {
  "{@length.counted()} of {meter.bar_length().counted()} {meter.unit.plural}"
}

fn length_remark(bar: Bar, meter: Meter) -> Remark {
  fault = if bar.verdict is :too_long { "long" } else { "short" }
  Remark {
    message: "Bar {bar.number} is too {fault}: it has {bar.count_in(meter)}.",
    span: bar.span,
  }
}

fn lead_in_remark(bar: Bar, meter: Meter) -> Remark {
  Remark {
    message: "Is that a lead-in to bar {bar.number}? It has {bar.count_in(meter)}.",
    span: bar.span,
    is_mistake: false,
  }
}
