// Colors that mean the same thing wherever they're seen.
import shading { Rgb, srgb }
import ../field { CartonSize }

// Gold is for leftovers, and for the totals that they leave lit.
pub const gold = srgb(0xffc845)
pub const chalk = srgb(0xf4efe0)
pub const ink = srgb(0x21160f)
pub const steel = srgb(0xa9b4bd)

// Neighboring sizes get colors that are far apart.
const carton_codes: List<Literal> = [
  "#f2705f", "#4fc79a", "#c583ea", "#c9cc52", "#5aa9f0", "#f277a4", "#6bc765",
  "#9d8cf5", "#f29a4a", "#45c4d4", "#e57ad4", "#7fc4f5", "#f7bfd0", "#b89a78",
]

// The first twelve colors come round in turn, but 24 and 27 share a shelf with 12 and 15.
fn paint_of(size: CartonSize) -> Int {
  match size {
    24 => 12
    27 => 13
    else => size % 12
  }
}

const carton_colors: List<Rgb> =
  carton_codes.map(code => srgb(u32(code[1..].parse_digits(16) else panic("not a color"))))

pub fn carton_color(size: CartonSize) -> Rgb { carton_colors[paint_of(size)] }
pub fn carton_css(size: CartonSize) -> Literal { carton_codes[paint_of(size)] }
