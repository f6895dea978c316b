// The tune that's being typed.
import extra/tui
import ./outline { Interval }
import ./tune { BadHeading, Reading, Tune }

pub type ReadResult = readable(Frozen<Reading>) | unreadable(BadHeading)

// The inputs edit the fields that are `pub`, and `refresh` brings the others up to date.
pub type Draft {
  pub title: Text,
  pub key: Text,
  pub meter: Text,
  pub unit: Text,
  pub editor: tui.Editor,
  pub readonly tune: Tune,
  pub readonly read_result: ReadResult,
}

pub fn Draft.new(tune: Tune) -> Draft {
  Draft {
    title: tune.title,
    key: tune.key,
    meter: tune.meter,
    unit: tune.unit,
    editor: tui.Editor.with_text(tune.notes, []),
    tune,
    read_result: read_result_of(tune),
  }
}

fn read_result_of(tune: Tune) -> ReadResult {
  :readable(Frozen.of(tune.read() catch problem { return :unreadable(problem) }))
}

// Reads the tune again if it has been edited, and returns whether it had.
pub fn Draft.refresh(edit self) -> Bool {
  typed = Tune { title: @title, key: @key, meter: @meter, unit: @unit, notes: @editor.text() }
  if typed == @tune { return false }
  @read_result = read_result_of(typed)
  @tune = typed
  true
}

pub fn Draft.intervals(self) -> [Interval] {
  if @read_result is :readable(reading) { reading.intervals } else { [] }
}

pub fn Draft.bar_at_cursor(self) -> Size? {
  :readable(reading) = @read_result else return none
  reading.bar_at(@editor.before_cursor.size)
}
