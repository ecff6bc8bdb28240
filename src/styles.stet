// The panel's colors. Each goes with a word or a symbol, for terminals that have none.
import extra/tui { Style }
import ./verdict { Sky }

pub const plain = Style {}
pub const faint = Style { dim: true }
pub const title = Style { bold: true }
pub const good = Style { color: :green }
pub const warning = Style { color: :yellow }
pub const fault = Style { color: :red, bold: true }
pub const sky_change = Style { color: :magenta, bold: true }
pub const bar = Style { color: :cyan }
pub const flash = Style { color: :yellow, bold: true, reverse: true }

pub fn of_sky(sky: Sky) -> Style {
  match sky {
    :counting | :learning => plain
    :too_few_detectors => fault
    :steady => good
    :changed(_, _) => sky_change
    :unclear(_, _) | :too_few_sound | :too_few_intervals => warning
  }
}
