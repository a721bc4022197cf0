// What the colors mean. Each meaning also has a mark or a word, for screens without color.
import extra/tui { Style }
import /src/trigger { Severity }

pub const plain = Style {}
pub const strong = Style { bold: true }
pub const faint = Style { dim: true }
pub const cursor = Style { reverse: true }
pub const movement = Style { color: :numbered(9), bold: true }
pub const instrument = Style { color: :yellow }
pub const bracket = Style { color: :cyan }

pub table of_alarm(severity: Severity) -> Style {
  :red     => Style { color: :numbered(9), bold: true }
  :amber   => Style { color: :numbered(214), bold: true }
  :unknown => Style { color: :magenta }
  :clear   => Style { color: :green }
}
