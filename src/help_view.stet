// The dialog that explains the notation and the screen.
import extra/term_ui as ui
import ./app { App }
import ./styles

const lines: List<(Text, Text)> = [
  ("C D … B c … b", "Two octaves from middle C. G, is lower, and c' higher."),
  ("^F _B =c", "Sharp, flat and natural, to the end of the bar"),
  ("A2 A/ A3/2 z", "Twice, half and one and a half times the unit; a rest"),
  ("(3ABc", "A triplet. (2 to (9 work too."),
  ("A>B A<B A-A", "Long and short, short and long, and a tie"),
  ("\{ga}B [DA]", "Grace notes, and a double stop"),
  ("( ) ~ . u v %", "Slurs, rolls and bowings. % starts a comment."),
  (`!trill! T H \`, "Other ornaments, and a line that goes on"),
  (`"Am" "Fine"`, "Chord names, which Ctrl-T moves, and other text"),
  (
    "R:reel [P:B]",
    "Information, on its own line or in brackets. A tune has one key and meter, so K:, M:, L: and X: are mistakes.",
  ),
  ("| || |]", "A bar line, the end of a part, and the end of the tune"),
  ("|: :| |1 :|2", "A repeat, and first and second endings"),
  ("", ""),
  (
    "2+  5…  7!",
    "Counts: a lead-in or the bar that completes one, a bar that's still being typed, and a mistake",
  ),
  ("26/31", "Relatives: how many of your intervals agree"),
  ("=x", "Bar by bar: whether each strong note is the same"),
]

pub fn show(edit app: App) {
  ui.dialog("help", "Help", width: :fixed(76), () => {
    for (example, meaning) in lines {
      ui.row(gap: 1, () => {
        ui.label(example, style: styles.strong, width: :fixed(14))
        ui.text(meaning, width: :fill)
      })
    }

    ui.label("Esc goes back.", style: styles.muted)
    if ui.is_pressed(:escape) or ui.is_pressed(:function(1)) { app.dialog = none }
  })
}
