// A tune as it's typed, and what the editor has to say about it.
import ./analysis { Analysis }
import ./bar_check { Verdict }
import ./endings { Source }
import ./fraction { Fraction }
import ./meter { Meter, NoteValue, Signature }
import ./notation { Notation, Slip, Span }
import ./outline { Interval }
import ./pitch { Key, Pitch }

pub data Tune {
  title: Text = "",
  key: Text = "D",
  meter: Text = "4/4",
  unit: Text = "1/8",
  notes: Text = "",
}

pub table BadHeading | message: Str {
  key                | "The key should be like G, Bb, F#m, Ador or Dmix."
  meter              | "The meter should be like 4/4, 6/8 or C|."
  unit               | "The unit should be 1/2, 1/4, 1/8, 1/16 or 1/32."
}

// Musicians don't number lead-ins, so one has the number of the bar that it leads into. If an
// ending starts inside the bar, `span` has just that ending's own notes.
pub data Bar { number: Int, verdict: Verdict, length: Fraction, shared_start: Span?, span: Span }

// One that isn't a mistake is only a question.
pub data Remark { message: Text, span: Span, is_mistake: Bool = true }

pub data StrongNote { bar: Size, pitch: Pitch, span: Span }

// `remarks` are in the order of the text.
pub data Reading {
  key: Key,
  meter: Meter,
  bars: List<Bar>,
  remarks: List<Remark>,
  strong_notes: List<StrongNote>,
  intervals: List<Interval>,
}

pub fn Tune.read(self) -> Reading {
  claim succeeds
    == (Key.read(@key) is not none
      and Signature.read(@meter) is not none
      and NoteValue.read(@unit) is not none)
  claim if succeeds {
    Key.read(@key) == result.key
      and Signature.read(@meter) == result.meter.signature
      and NoteValue.read(@unit) == result.meter.unit
  }

  // What's proved of the analysis holds of the reading, and nothing else is called a mistake.
  claim if succeeds and analysis_of(notation.read(@notes), result.key, result.meter) returns found {
    result.intervals == outline.intervals(found.strong_notes)
      and are_bars_of(result.bars, found)
      and result.mistake_count()
        == notation.read(@notes).slips.size
          + found.typed_slips().size
          + result.bars.count(bar => is_wrong(bar))
  }

  claim if succeeds {
    every bar in result.bars {
      if is_wrong(bar) { is_pointed_out(bar, result.remarks) }
    }
  }

  key = Key.read(@key) else fail BadHeading.key
  meter = Meter {
    signature: Signature.read(@meter) else fail BadHeading.meter,
    unit: NoteValue.read(@unit) else fail BadHeading.unit,
  }

  written = notation.read(@notes)
  found = analysis_of(written, key, meter)
  spans = written.tokens.filter_map(token => if analysis.is_counted(token.symbol) {
    some(token.span)
  } else {
    none
  })

  bars = numbered_bars(found, spans)
  slips = written.slips
    + found.typed_slips().map(slip => Slip { problem: slip.problem, span: spans[slip.symbol] })

  doubtful = bar_check.doubtful_lead_ins(found.rhythm.bars, meter.bar_length())
  Reading {
    key,
    meter,
    bars,
    remarks: remarks_on(@notes, slips, bars, doubtful, meter),
    strong_notes: found.strong_notes.map(note => StrongNote {
      bar: note.bar,
      pitch: note.pitch,
      span: spans[found.sources[note.symbol].symbol],
    }),
    intervals: outline.intervals(found.strong_notes),
  }
}

fn analysis_of(written: Notation, key: Key, meter: Meter) -> Analysis {
  analysis.analyze(written.tokens.map(token => token.symbol), key, meter)
}

spec fn is_wrong(bar: Bar) -> Bool { bar.verdict is :too_short | :too_long }

spec fn is_pointed_out(bar: Bar, remarks: [Remark]) -> Bool {
  any remark in remarks { remark.is_mistake and remark.span == bar.span }
}

spec fn are_bars_of(bars: [Bar], found: Analysis) -> Bool {
  bars.size == found.rhythm.bars.size and every at, bar in bars {
    found.verdicts.get(at) == bar.verdict and bar.length == found.rhythm.bars[at].count.length
  }
}

// The bar that this place in the text is in, or else the one before it. A shared start is in the
// first ending's bar.
pub fn Reading.bar_at(self, offset: Size) -> Size? {
  var found: Size? = none, previous_end = 0
  for at, bar in @bars {
    start = if bar.shared_start is some(shared) and shared.start >= previous_end {
      shared.start
    } else {
      bar.span.start
    }

    if start <= offset { found = at }
    previous_end = bar.span.end
  }

  found
}

pub fn Reading.mistake_count(self) -> Int { @remarks.count(remark => remark.is_mistake) }

fn numbered_bars(found: Analysis, spans: [Span]) -> List<Bar> {
  claim are_bars_of(result, found)

  var bars = List<Bar>(), number = 1
  for at, bar in found.rhythm.bars {
    verdict = found.verdicts[at]
    (shared_start, span) = spans_of(found.sources[bar.first..bar.end], spans)
    bars.push(Bar { number, verdict, length: bar.count.length, shared_start, span })
    if verdict is not :lead_in { number += 1 }
  }

  bars
}

// Where a bar's shared start is in the text, and its own notes. If it has none of its own, they'd
// come just after the ending's sign.
fn spans_of(bar: [Source], spans: [Span]) -> (Span?, Span) {
  sign = bar[0].ending else return (none, span_of(bar, spans))
  cut = bar.count(source => source.ending is not none)
  nothing = Span { start: spans[sign].end, end: spans[sign].end }
  (span_of(bar[..cut], spans), if cut < bar.size { span_of(bar[cut..], spans) } else { nothing })
}

fn span_of(sources: [Source], spans: [Span]) -> Span {
  Span { start: spans[sources[0].symbol].start, end: spans[sources[sources.size - 1].symbol].end }
}

fn remarks_on(
  notes: Str,
  slips: [Slip],
  bars: [Bar],
  doubtful: [Size],
  meter: Meter,
) -> List<Remark> {
  claim result.count(remark => remark.is_mistake) == slips.size + bars.count(bar => is_wrong(bar))
  claim every bar in bars {
    if is_wrong(bar) { is_pointed_out(bar, result) }
  }

  var remarks = List<Remark>()
  for slip in slips { remarks.push(slip_remark(notes, slip)) }
  for bar in bars {
    if bar.verdict.is_mistake { remarks.push(length_remark(bar, meter)) }
  }

  for at in doubtful { remarks.push(lead_in_remark(bars[at], meter)) }
  remarks.sort_by(remark => remark.span.start)
  remarks
}

fn slip_remark(notes: Str, slip: Slip) -> Remark {
  Remark {
    message: "\"{notes[slip.span.start..slip.span.end]}\" {slip.problem.message}.",
    span: slip.span,
  }
}

// Such as "7 of 8 eighths".
pub fn Bar.count_in(self, meter: Meter) -> Text {
  "{@length.counted()} of {meter.bar_length().counted()} {meter.unit.plural}"
}

fn length_remark(bar: Bar, meter: Meter) -> Remark {
  fault = if bar.verdict is :too_long { "long" } else { "short" }
  Remark {
    message: "Bar {bar.number} is too {fault}: it has {bar.count_in(meter)}.",
    span: bar.span,
  }
}

fn lead_in_remark(bar: Bar, meter: Meter) -> Remark {
  Remark {
    message: "Is that a lead-in to bar {bar.number}? It has {bar.count_in(meter)}.",
    span: bar.span,
    is_mistake: false,
  }
}
