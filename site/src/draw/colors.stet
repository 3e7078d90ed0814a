// The colors that several things share.
import math { tau }
import shading { Rgb, black, direction, rgb, srgb }
import ../roster { PackId, pack_count }

pub const snow = srgb(0xf6f7fa)
pub const shadow = srgb(0x4a5f94)

// Each pack has a bright color for its scent, and a dark one for its fur and mud.
const bright_colors = List.filled_by(pack_count, pack => from_oklch(0.68, 0.17, roster.hue(pack)))
const dark_colors = List.filled_by(pack_count, pack => from_oklch(0.42, 0.09, roster.hue(pack)))

pub fn bright(pack: PackId) -> Rgb { bright_colors[pack] }

pub fn dark(pack: PackId) -> Rgb { dark_colors[pack] }

// The same color as CSS's oklch(), in which all hues of one lightness look equally light.
fn from_oklch(lightness: F32, chroma: F32, degrees: Int) -> Rgb {
  tint = direction(F32(degrees) / 360 * tau) * chroma
  long = (lightness + 0.3963 * tint.x + 0.2158 * tint.y).powi(3)
  medium = (lightness - 0.1056 * tint.x - 0.0639 * tint.y).powi(3)
  short = (lightness - 0.0895 * tint.x - 1.2915 * tint.y).powi(3)
  rgb(
    4.0767 * long - 3.3077 * medium + 0.231 * short,
    -1.2684 * long + 2.6098 * medium - 0.3413 * short,
    -0.0042 * long - 0.7034 * medium + 1.7076 * short,
  ).max(black)
}
