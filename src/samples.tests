// Builds notebooks and books for the tests, and reads back their families.
import ./notebook { Entry, Notebook }
import ./tune { Tune }

// Each tune is filed as new, so it has a family of its own.
pub fn notebook_of(tunes: [Tune]) -> Notebook {
  var made = Notebook {}
  for filed in tunes { _ = made.apply(:add(filed)) }
  made
}

// For each tune, the position of its family's head.
pub fn heads(entries: [Entry]) -> List<Size> {
  entries.filter_map(entry => entries.find_where(other => other.family == entry.family))
}

// A tune's lines in a book, after its X: line.
pub fn entered(title: Str, melody: Tune, header: Str = "") -> Text {
  "T:{title}\nM:{melody.meter}\n{header}K:{melody.key}\n{melody.notes}\n"
}

// Numbers the tunes from 1.
pub fn book_of(tunes: [Text]) -> Text {
  var text = ""
  for at, lines in tunes { text += "X:{at + 1}\n{lines}\n" }
  text
}
