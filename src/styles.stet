// The styles that the views share. None relies on color alone.
import extra/tui { Style }

pub const plain = Style {}
pub const muted = Style { dim: true }
pub const strong = Style { bold: true }
pub const good = Style { color: :green }
pub const same = Style { color: :green, bold: true }
pub const lead_in = Style { color: :cyan, italic: true }
pub const question = Style { color: :yellow, underline: true }
pub const mistake = Style { color: :red, bold: true, underline: true }
pub const warning = Style { color: :red, bold: true }
