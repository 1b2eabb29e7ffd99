// A color means the same on every part of the screen.
import extra/tui { Style }

pub const strong = Style { bold: true }
pub const muted = Style { dim: true }
pub const accent = Style { color: :cyan, bold: true }
pub const holding = Style { color: :green }
pub const waiting = Style { color: :yellow }
pub const blocking = Style { color: :red, bold: true }
pub const deadlocked = Style { color: :magenta, bold: true }

pub const selection_mark = "›"
