// The colors that the parts of the screen share. Nothing is said by color alone.
import extra/tui { Color, Style }
import ./radio { Link }
import ./units { Metres }

pub const plain = Style {}
pub const faint = Style { dim: true }
pub const strong = Style { bold: true }
pub const caution = Style { color: :yellow }
pub const alarm = Style { color: :red, bold: true }
pub const chosen = Style { color: :cyan, bold: true }

const group_colors: [Color; 3] = [:green, :magenta, :blue]

// A truck has its group's color, unless it's silent.
pub fn truck(link: Link?) -> Style {
  group = link?.group else return caution
  Style { color: group_colors[(group - 1) % group_colors.size], bold: true }
}

// A gap is a worry once it's over three quarters of the range.
pub fn gap(size: Metres, range: Metres) -> Style {
  if size > range { alarm } else if size * 4 > range * 3 { caution } else { plain }
}
