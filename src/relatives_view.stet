// The bottom of the screen: the likely relatives, and one of them beside the draft.
import extra/term_ui as ui
import extra/tui { Run, StyledRange }
import ./app { App, Shown }
import ./comparison { Row }
import ./matching
import ./notation { Span }
import ./styles
import ./tune { Bar, Reading }

pub fn show(edit app: App) {
  ui.row(height: :weighted(3), () => {
    ui.panel("Relatives", width: :weighted(1), () => relative_list(edit app))
    ui.panel("Bar by bar", width: :weighted(2), () => {
      if app.shown is some(shown) and app.draft.read_result is :readable(typed) {
        bar_by_bar(app.draft.tune.notes, typed, shown)
      }

      follow_cursor(app)
    })
  })
}

fn relative_list(edit app: App) {
  if app.relatives.is_empty() { return ui.text(why_none(app), style: styles.muted) }

  // An arrow or a click that leaves the selection where it was is a choice too.
  ui.intercept_keys(event => {
    is_arrow = event is :key(:up | :down | :page_up | :page_down | :home | :end, _)
    if is_arrow and app.dialog is none and ui.has_focus("relatives") { app.choose(app.selected) }
    false
  })

  typed_count = app.draft.intervals().size
  var clicked: Size? = none
  moved_to = ui.list("relatives", app.relatives.size, app.selected, row => ui.row(gap: 1, () => {
    relative = app.relatives[row]
    ui.label(app.library.entry(relative.index).tune.title, width: :fill)
    ui.label("{relative.same}/{typed_count}")
    ui.on_event(event => {
      if event is :mouse(mouse) and mouse.act is :press(:left) { clicked = row }
      false
    })
  }))

  if moved_to != app.selected or clicked == moved_to { app.choose(moved_to) }
}

fn why_none(app: App) -> Text {
  count = app.library.notebook.entries.count(entry => app.opened != entry)
  if count == 0 { return "No other tunes are filed yet." }
  if app.draft.intervals().size < matching.min_intervals {
    return "Relatives appear after a few bars."
  }

  "None among {count.with_noun("tune", "tunes")}."
}

fn bar_by_bar(notes: Str, typed: Reading, shown: Shown) {
  rows = shown.comparison.rows
  ui.label("{shown.entry.tune.title}, in {shown.reading.key.name()}", style: styles.strong)
  ui.text("Yours, on the left, is {shift_name(shown.comparison.shift)}.", style: styles.muted)
  ui.scroll_list("comparison", rows.size, at => comparison_row(notes, typed, shown, rows[at]))
}

// The comparison can be scrolled by hand, until the cursor moves to another bar. This runs even
// with nothing to show, so that a comparison which appears starts at the cursor.
fn follow_cursor(app: App) {
  bar = app.draft.bar_at_cursor() else 0
  current = if app.shown is some(shown) {
    shown.comparison.rows.find_last_where(row => row.bar <= bar) else 0
  } else {
    0
  }

  if ui.has_changed("current row", "{current}") { ui.scroll_to("comparison", current) }
}

const interval_names: List<Text> = [
  "a semitone", "a tone", "a minor third", "a major third", "a fourth", "a tritone", "a fifth",
  "a minor sixth", "a major sixth", "a minor seventh", "a major seventh",
]

// Such as "a fourth lower", or "an octave and a tone higher".
fn shift_name(shift: Int) -> Text {
  if shift == 0 { return "at the same pitch" }
  (octaves, semitones) = (shift.abs() / 12, shift.abs() % 12)
  var parts = List<Text>()
  if octaves > 0 {
    parts.push(if octaves == 1 { "an octave" } else { "{octaves} octaves" })
  }

  if semitones > 0 { parts.push(interval_names[semitones - 1]) }
  "{parts.join(" and ")} {if shift > 0 { "higher" } else { "lower" }}"
}

fn comparison_row(notes: Str, typed: Reading, shown: Shown, row: Row) {
  var mine = List<StyledRange>(), theirs = List<StyledRange>(), marks = List<Run>()
  for pair in row.pairs {
    style = if pair.is_same { styles.same } else { styles.mistake }
    mine.push(styled(typed.strong_notes[pair.typed].span, style))
    if pair.saved is some(at) {
      theirs.push(styled(shown.reading.strong_notes[at].span, style))
    }

    marks.push(
      if pair.is_same {
        Run { text: "=", style: styles.good }
      } else {
        Run { text: "x", style: styles.warning }
      }
    )
  }

  ui.row(gap: 1, () => {
    bars_cell(notes, [typed.bars[row.bar]], mine)
    ui.styled_text(marks, wraps: false, width: :fixed(typed.meter.strong_beats().size))
    bars_cell(shown.entry.tune.notes, row.saved_bars.map(at => shown.reading.bars[at]), theirs)
  })
}

fn styled(span: Span, style: tui.Style) -> StyledRange {
  StyledRange { start: span.start, end: span.end, style }
}

// The first bar's number, and then the bars as they're written, with their strong notes marked.
fn bars_cell(notes: Str, bars: [Bar], ranges: [StyledRange]) {
  var runs = List<Run>()
  for bar in bars {
    if not runs.is_empty() { runs.push(Run { text: "|" }) }
    if bar.shared_start is some(shared) { runs += marked(notes, shared, ranges) }
    runs += marked(notes, bar.span, ranges)
  }

  number = match bars.first() {
    none => ""
    some(bar) => if bar.verdict is :lead_in { "in" } else { "{bar.number}" }
  }

  ui.label(number, style: styles.muted, align: :right, width: :fixed(max(number.size, 2)))
  ui.styled_text(runs, width: :fill)
}

fn marked(notes: Str, span: Span, ranges: [StyledRange]) -> List<Run> {
  tui.styled_runs(notes[span.start..span.end], ranges, span.start)
}
