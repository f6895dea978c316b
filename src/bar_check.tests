import ./notation
import ./rhythm
import ./session_tunes { reel }

fn bars_of(text: Str) -> List<Bar> {
  rhythm.read(notation.read(text).tokens.map(token => token.symbol), reel).bars
}

// A word for each bar of a reel.
fn judged(text: Str) -> Text {
  verdicts(bars_of(text), reel.bar_length()).map(found => Text(found.name)).join(" ")
}

test "bars of the wrong length" {
  expect judged("G8|G7|G9|(3GAB G5|G8|]") == "full too_short too_long too_short full"
  expect judged("G8|G4|G4|G8") == "full too_short too_short full"
}

test "the bar that's being typed isn't a mistake until it's too long" {
  expect judged("GAB") == "unfinished"
  expect judged("G8|G7") == "full unfinished"
  expect judged("G8|G9") == "full too_long"
}

test "a lead-in, and the end of its own part" {
  expect judged(each("D|G8|G7|]", "|:D|G8|G7:|", "D|:G8|G7:|", "D||G8|G7|", "(3DEF|G8|G6||"))
    == "lead_in full completing"
  expect judged("D|G8|G6|]") == "lead_in full too_short"
  expect judged("D|G8|G8|]") == "lead_in full full"
  expect judged("D|G7|G8|]") == "lead_in too_short full"
}

test "a part's last bar may complete the next part's lead-in" {
  expect judged(each("G8|G6||ef|g8", "G8|G6:|\n|:ef|g8", "G8|G6::ef|g8", "G8|G6|ef|:g8"))
    == "full completing lead_in full"
  expect judged("G8|G6||ef") == "full completing unfinished"
  expect judged("G8|G6||e|g8") == "full too_short lead_in full"
  expect judged("G8|G8|ef|:g8") == "full full too_short full"
}

test "a new line neither starts a part nor hides the sign that does" {
  expect judged(each("G8|G6||\n|ef|g8|", "G8|G6|\n||ef|g8|")) == "full completing lead_in full"
  expect judged("G8|G6|\n|ef|g8|") == "full too_short too_short full"
}

test "a lead-in may stand before a double bar, as it may before a repeat sign" {
  expect judged("G8|G6|ef||g8|g6|]") == "full completing lead_in full completing"
  expect judged("G8|G6|ef||g8|g8|]") == "full completing lead_in full full"
  expect judged("G8|G6|ef||g7|g8|]") == "full completing lead_in too_short full"
  expect judged(each("G8|G6|ef||", "G8|G6|ef|]", "G8|G6|ef:|")) == "full too_short too_short"
}

test "a lead-in before its part's sign may be completed by that part alone" {
  expect judged(each("G8|G8|ef|:g8|g6:|", "G8|G8|ef||g8|g6|]", "G8|G8|e6||g8|g2|"))
    == "full full lead_in full completing"
  expect judged(each("D|G7|ef|:g8|g6:|", "D|G7|e7|:g8|g:|"))
    == "lead_in completing lead_in full completing"
  expect judged("G8|ef|:g8|1 g6:|2 g8|]") == "full lead_in full completing full"
  expect judged("G8|ef|:g8|1 g8:|2 g6|]") == "full lead_in full full completing"
  expect judged("G8|ef|:g8||a8|a6:|") == "full lead_in full full completing"
  expect judged("G8|ef||g8|g6|a||a8|a7|]") == "full lead_in full completing lead_in full completing"
  expect judged("G4|G8|e4|:g8|g4:|a8") == "lead_in full lead_in full completing full"
}

test "a short bar before a part's sign is a mistake if no bar in the right place completes it" {
  expect judged("G8|ef|:") == "full too_short"
  expect judged("G8|G7||g8|g8|]") == "full too_short full full"
  expect judged("G8|ef|:g8|g5:|") == "full too_short full too_short"
  expect judged("G8|ef|:g8|g6|g8:|") == "full too_short full too_short full"
  expect judged(each("G8|ef|:g8::a8|a6:|", "G8|ef||g8||a8|a6:|", "G8|ef|:g8||a8|a6|]"))
    == "full too_short full full too_short"
}

test "a part's last bar doesn't take the place of the next part's lead-in" {
  expect judged("G4|G8|G4||g4|g8|g4|]") == "lead_in full completing lead_in full completing"
}

test "a later part's lead-in doesn't excuse an earlier part's short ending" {
  expect judged("G8|G6||g8|g6|ef|:a8") == "full too_short full completing lead_in full"
}

test "first and second endings may complete different lead-ins" {
  expect judged("|:D|G8|1 G7:|2 G6||ef|g8|g6|]")
    == "lead_in full completing completing lead_in full completing"
  expect judged("|:D|G8|[1 G7:|[2 G8|G7||g8") == "lead_in full completing full completing full"
}

test "a second ending isn't a lead-in, and nor is a bar that follows one" {
  expect judged("|:G8|1 G8:|2 G3|G8||") == "full full too_short full"
  expect judged("|:D|G8|1 G7:|2 G|:g8") == "lead_in full completing too_short full"
  expect judged("D|:G7|G8:|") == "lead_in too_short full"
  expect judged("G8||G3|]") == "full too_short"
}

test "a part of one short bar doesn't stop the next part from having a lead-in" {
  expect judged("D|:G7||ef|g8|g6|]") == "lead_in completing lead_in full completing"
  expect judged("DE||G6|ef|:g8") == "lead_in completing lead_in full"
}

test "an earlier part's lead-in counts only where the player goes back to it" {
  expect judged("|:D|G8||g8|g7:|a8") == "lead_in full full completing full"
  expect judged("D|G8||g8|g7|]") == "lead_in full full completing"
  expect judged("|:D|G7::g8|g7:|a8") == "lead_in completing full too_short full"
}

test "a long lead-in is in doubt until a bar completes it" {
  expect doubtful_lead_ins(bars_of(each("G8:|g7|g8", "G8:|g9/2|g8")), reel.bar_length()) == [1]
  expect doubtful_lead_ins(bars_of(each("G6|G8|G2|]", "G4|G8")), reel.bar_length()).is_empty()
}

test "a long bar that could be a lead-in or complete one is in doubt, and nothing is a mistake" {
  expect judged("D|G8|G7||g8|g|]") == "lead_in full lead_in full completing"
  expect doubtful_lead_ins(bars_of("D|G8|G7||g8|g|]"), reel.bar_length()) == [2]
  expect not judged("G6|G8|G2||g8|g6||a8|a2||b8").contains("too_short")
  expect doubtful_lead_ins(bars_of("G8|G7||g8|g|]"), reel.bar_length()).is_empty()
}
