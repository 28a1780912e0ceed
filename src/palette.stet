// The styles and blocks that the screen uses. No warning relies on its color alone.
import extra/tui { Style }

pub const plain = Style {}
pub const strong = Style { bold: true }
pub const muted = Style { dim: true }
pub const good = Style { color: :green }
pub const caution = Style { color: :yellow }
pub const danger = Style { color: :red, bold: true }
pub const alarm = Style { color: :red, bold: true, reverse: true }
pub const water = Style { color: :blue }

const eighths: List<Text> = [" ", "▁", "▂", "▃", "▄", "▅", "▆", "▇", "█"]

// A block that's filled from the bottom by so many eighths, which may be more or less than it
// holds.
pub fn block(filled: Int) -> Str { eighths[filled.clamp(0, 8)] }
