// A tune as it's typed, and what the editor has to say about it.
import ./analysis { Analysis }
import ./bar_check { Verdict }
import ./fraction { Fraction }
import ./meter { Meter, NoteValue, Signature }
import ./notation { Problem, Span, Token }
import ./outline { Interval }
import ./pitch { Key, Pitch }

pub data Tune {
  title: Text = "",
  key: Text = "D",
  meter: Text = "4/4",
  unit: Text = "1/8",
  notes: Text = "",
}

pub table BadHeading | message: Str {
  key                | "The key should be like G, Bb, F#m, Ador or Dmix."
  meter              | "The meter should be like 4/4, 6/8 or C|."
  unit               | "The unit should be 1/2, 1/4, 1/8, 1/16 or 1/32."
}

// Musicians don't number lead-ins, so one has the number of the bar that it leads into.
pub data Bar { number: Int, verdict: Verdict, length: Fraction, span: Span }

// One that isn't a mistake is only a question.
pub data Remark { message: Text, span: Span, is_mistake: Bool = true }

pub data StrongNote { bar: Size, pitch: Pitch, span: Span }

// `remarks` are in the order of the text.
pub data Reading {
  key: Key,
  meter: Meter,
  bars: List<Bar>,
  remarks: List<Remark>,
  strong_notes: List<StrongNote>,
  intervals: List<Interval>,
}

pub fn Tune.read(self) -> Reading {
  key = Key.read(@key) else fail BadHeading.key
  meter = Meter {
    signature: Signature.read(@meter) else fail BadHeading.meter,
    unit: NoteValue.read(@unit) else fail BadHeading.unit,
  }

  written = notation.read(@notes)
  found = analysis.analyze(written.tokens.map(token => token.symbol), key, meter)
  counted = written.tokens.filter(token => analysis.is_counted(token.symbol))
  bars = numbered_bars(found, counted)
  remarks = written.slips.map(slip => slip_remark(@notes, slip.problem, slip.span))
    + found.rhythm.slips.map(slip => slip_remark(@notes, slip.problem, counted[slip.symbol].span))
    + bars.filter(bar => bar.verdict.is_mistake).map(bar => length_remark(bar, meter))
    + bar_check.doubtful_lead_ins(found.rhythm.bars, meter.bar_length())
      .map(at => lead_in_remark(bars[at], meter))
  Reading {
    key,
    meter,
    bars,
    remarks: remarks.sorted_by(remark => remark.span.start),
    strong_notes: found.strong_notes.map(note => StrongNote {
      bar: note.bar,
      pitch: note.pitch,
      span: counted[note.symbol].span,
    }),
    intervals: outline.intervals(found.strong_notes),
  }
}

// The bar that this place in the text is in, or else the one before it.
pub fn Reading.bar_at(self, offset: Size) -> Size? {
  @bars.find_last_where(bar => bar.span.start <= offset)
}

pub fn Reading.mistake_count(self) -> Int { @remarks.count(remark => remark.is_mistake) }

fn numbered_bars(found: Analysis, counted: [Token]) -> List<Bar> {
  var bars = List<Bar>(), number = 1
  for at, bar in found.rhythm.bars {
    verdict = found.verdicts[at]
    span = Span { start: counted[bar.first].span.start, end: counted[bar.end - 1].span.end }
    bars.push(Bar { number, verdict, length: bar.count.length, span })
    if verdict is not :lead_in { number += 1 }
  }

  bars
}

fn slip_remark(notes: Str, problem: Problem, span: Span) -> Remark {
  Remark { message: "\"{notes[span.start..span.end]}\" {problem.message}.", span }
}

// Such as "7 of 8 eighths".
pub fn Bar.count_in(self, meter: Meter) -> Text {
  "{@length.counted()} of {meter.bar_length().counted()} {meter.unit.plural}"
}

fn length_remark(bar: Bar, meter: Meter) -> Remark {
  fault = if bar.verdict is :too_long { "long" } else { "short" }
  Remark {
    message: "Bar {bar.number} is too {fault}: it has {bar.count_in(meter)}.",
    span: bar.span,
  }
}

fn lead_in_remark(bar: Bar, meter: Meter) -> Remark {
  Remark {
    message: "Is that a lead-in to bar {bar.number}? It has {bar.count_in(meter)}.",
    span: bar.span,
    is_mistake: false,
  }
}
