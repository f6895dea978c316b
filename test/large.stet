// A lifetime's collection, and then tunes that are far longer than any real one.
import io
import json
import random
import ./driver

fn invented_notes(edit rng: random.Rng, bar_count: Int) -> Text {
  var notes = ""
  for _ in 0..bar_count {
    for _ in 0..8 { notes.push_char(Char("DEFGABcdefga"[rng.below(12)])) }
    notes += "|"
  }

  notes
}

fn find_the_last(tune_count: Int, bar_count: Int) {
  var rng = random.new(1), entries = List<Text>(), notes = ""
  for family in 1..=tune_count {
    notes = invented_notes(edit rng, bar_count)
    tune = json.object().put("title", "Reel {family}").put("notes", notes).finish()
    entries.push("\{\"family\":{family},\"tune\":{tune}}")
  }

  io.save("tunes.json", "\{\"entries\":[{entries.join(",")}]}")
  var program = driver.start()
  program.press("\x1b[200~{notes}\x1b[201~", until: "Reel {tune_count}, in D")
  program.press("d", until: "Bar {bar_count + 1} has 1 of")
  program.press("d", until: "Bar {bar_count + 1} has 2 of")
  program.press("\x13Again\x13v", until: "Filed as a variant of Reel {tune_count}.")
  program.press("\x14A\r", until: "a fourth lower")
  program.press("\x13s\x0fagain", until: "Again, a variant of Reel {tune_count}")
  program.press("\r", until: "Bar by bar")

  // Another window replaces the notebook with one that has an extra tune.
  entries.push(`{"family":0,"tune":{"title":"A newcomer"}}`)
  io.save("tunes.json", "\{\"entries\":[{entries.join(",")}]}")
  program.press("\x0f", until: "A newcomer")
  program.press("\r", until: "isn't filed")
  program.press("y", until: "Title: A newcomer")
  program.quit()
}

fn count_endings_inside_bars(repeat_count: Int) {
  io.remove("tunes.json")
  notes = "|:g8|g6|1 ef:|2 ga||\n".repeat(repeat_count)
  var program = driver.start()
  program.press("\x1b[200~{notes}\x1b[201~", until: "Bar {3 * repeat_count} has 8 of")
  program.press("d", until: "Bar {3 * repeat_count + 1} has 1 of")
  program.press("", until: "No mistakes.")
  program.press("\x13Endless\x13n", until: "Filed as a new tune.")
  program.quit()
}

fn main() {
  find_the_last(tune_count: 10_000, bar_count: 32)
  find_the_last(tune_count: 1, bar_count: 5000)
  count_endings_inside_bars(repeat_count: 2000)
}
