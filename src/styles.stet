// How the screens mark what matters.
import extra/tui { Style }
import ./counts { Footing }

pub const strong = Style { bold: true }
pub const muted = Style { dim: true }
pub const caution = Style { color: :yellow }
pub const alarm = Style { color: :red, bold: true }

pub table footing_style(footing: Footing) -> Style {
  :no_interviews or :thin => caution
  :too_few                => muted
  :enough                 => Style {}
}
