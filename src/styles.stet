// The styles that the whole screen shares, and the width of styled text.
import extra/tui { Run, Style }

pub const shifted = Style { color: :yellow, bold: true }
pub const added = Style { color: :green, bold: true }
pub const alarm = Style { color: :red, bold: true }
pub const muted = Style { dim: true }

pub fn columns_of(runs: [Run]) -> Int { runs.sum(run => tui.display_width(run.text)) }
