// The top of the screen: the tune's heading, its notes, and the count of its bars.
import extra/term_ui as ui
import extra/tui { Run, Style, StyledRange }
import ./bar_check { Verdict }
import ./draft { Draft }
import ./styles
import ./tune { Bar, Reading }

pub fn heading(edit draft: Draft) {
  ui.row(gap: 1, padding: (1, 0), () => {
    field("Title", edit draft.title, :fill, "untitled")
    field("Key", edit draft.key, :fixed(7), "")
    field("Meter", edit draft.meter, :fixed(6), "")
    field("Unit", edit draft.unit, :fixed(5), "")
  })
}

fn field(name: Str, edit value: Text, width: ui.Length, placeholder: Str) {
  ui.label("{name}:", style: Style { ..styles.strong, reverse: ui.has_focus(name) })
  if ui.text_input(name, edit value, placeholder: placeholder, width: width) { ui.focus("notes") }
}

pub fn notes(edit draft: Draft) {
  ranges = if draft.read_result is :readable(reading) { marked_ranges(reading) } else { [] }
  ui.panel("Notes", height: :weighted(2), () => {
    _ = ui.command_input(
      "notes",
      edit draft.editor,
      placeholder: "Type a tune, such as |:A|d2fd Adfa|(3gfe fd e2A>B|",
      validate: (_, _) => :incomplete(""),  // Enter only ever starts a line.
      highlight: (before, after) => if before + after == draft.tune.notes { ranges } else { [] },
    )
  })
}

fn marked_ranges(reading: Reading) -> List<StyledRange> {
  reading.remarks.map(remark => StyledRange {
    start: remark.span.start,
    end: remark.span.end,
    style: if remark.is_mistake { styles.mistake } else { styles.question },
  })
}

pub fn bar_counts(draft: Draft) {
  ui.column(height: :fixed(3), padding: (1, 0), () => match draft.read_result {
    :unreadable(problem) => ui.label(problem.message, style: styles.warning)
    :readable(reading) => {
      current = draft.bar_at_cursor()
      count_strip(reading, current)
      ui.label(if current is some(at) { bar_status(reading, reading.bars[at]) } else { "" })
      remark_line(reading, draft.editor.before_cursor.size)
    }
  })
}

table count_look(verdict: Verdict) -> (Str, Style) {
  :full                   => ("", styles.good)
  :lead_in or :completing => ("+", styles.lead_in)
  :unfinished             => ("…", styles.plain)
  :too_short or :too_long => ("!", styles.warning)
}

// Every bar's count in a row, scrolled to keep the current one in sight.
fn count_strip(reading: Reading, current: Size?) {
  var runs = List<Run>(), current_end = 0
  for at, bar in reading.bars {
    (mark, style) = count_look(bar.verdict)
    runs.push(Run {
      text: "{bar.length.counted()}{mark}",
      style: Style { ..style, reverse: current == at },
    })

    runs.push(Run { text: "│", style: styles.muted })
    if current == at { current_end = tui.row_width(runs) }
  }

  ui.row(height: :fixed(1), gap: 1, () => {
    ui.label("Counts:", style: styles.strong)
    ui.with_size((columns, _) => {
      ui.styled_text(runs, wraps: false, first_column: max(current_end - columns * 3 / 4, 0))
    })
  })
}

fn bar_status(reading: Reading, bar: Bar) -> Text {
  count = bar.count_in(reading.meter)
  match bar.verdict {
    :lead_in => "The lead-in to bar {bar.number} has {count}."
    :completing => "Bar {bar.number} has {count}, and completes a lead-in."
    :unfinished => "Bar {bar.number} has {count} so far."
    :full | :too_short | :too_long => "Bar {bar.number} has {count}."
  }
}

// Shows the remark that the cursor has most recently passed, or else the first.
fn remark_line(reading: Reading, cursor: Size) {
  if reading.remarks.is_empty() {
    if not reading.bars.is_empty() { ui.label("No mistakes.", style: styles.good) }
    return
  }

  at = reading.remarks.find_last_where(remark => remark.span.start <= cursor) else 0
  remark = reading.remarks[at]
  place = if reading.remarks.size > 1 { " ({at + 1} of {reading.remarks.size})" } else { "" }
  style = if remark.is_mistake { styles.warning } else { Style { color: :yellow } }
  ui.label("{remark.message}{place}", style: style)
}
