// Colors that mean the same thing wherever they're seen.
import shading { Rgb, srgb }
import ../field { CartonSize }

// Gold is for leftovers, and for the totals that they leave lit.
pub const gold = srgb(0xffc845)
pub const chalk = srgb(0xf4efe0)
pub const ink = srgb(0x21160f)
pub const steel = srgb(0xa9b4bd)
pub const alarm = srgb(0xff4a3a)

// Neighboring sizes get colors that are far apart.
const carton_codes: List<u32> = [
  0xf2705f, 0x4fc79a, 0xc583ea, 0xc9cc52, 0x5aa9f0, 0xf277a4,
  0x6bc765, 0x9d8cf5, 0xf29a4a, 0x45c4d4, 0xe57ad4, 0x7fc4f5,
]

const carton_colors: List<Rgb> = carton_codes.map(srgb)

pub fn carton_color(size: CartonSize) -> Rgb { carton_colors[size % carton_colors.size] }
