// The tune that's being typed.
import extra/tui
import ./outline { Interval }
import ./tune { BadHeading, Reading, Tune }

pub type Outcome = readable(Frozen<Reading>) | unreadable(BadHeading)

// The inputs edit the fields that are `pub`, and `refresh` brings the others up to date.
pub type Draft {
  pub title: Text,
  pub key: Text,
  pub meter: Text,
  pub unit: Text,
  pub editor: tui.Editor,
  pub readonly tune: Tune,
  pub readonly outcome: Outcome,
}

pub fn Draft.new(tune: Tune) -> Draft {
  Draft {
    title: tune.title,
    key: tune.key,
    meter: tune.meter,
    unit: tune.unit,
    editor: tui.Editor.with_text(tune.notes, []),
    tune,
    outcome: outcome_of(tune),
  }
}

fn outcome_of(tune: Tune) -> Outcome {
  :readable(Frozen.of(tune.read() catch problem { return :unreadable(problem) }))
}

// Reads the tune again if it has been edited, and returns whether it had.
pub fn Draft.refresh(edit self) -> Bool {
  typed = Tune { title: @title, key: @key, meter: @meter, unit: @unit, notes: @editor.text() }
  if typed == @tune { return false }
  @outcome = outcome_of(typed)
  @tune = typed
  true
}

pub fn Draft.intervals(self) -> [Interval] {
  if @outcome is :readable(reading) { reading.intervals } else { [] }
}

pub fn Draft.bar_at_cursor(self) -> Size? {
  :readable(reading) = @outcome else return none
  reading.bar_at(@editor.before_cursor.size)
}
