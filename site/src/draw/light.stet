// The colors that the sky and the close-up share, and the way that light becomes a picture.
import graphics { RenderPass }
import shading { Rgb, Vec2, black, exp, random, rgb }
import ../highlight { Kinship }

pub const starlight = rgb(1, 0.8, 0.55)
pub const gas_blue = rgb(0.05, 0.32, 1)
pub const coma_green = rgb(0.25, 1, 0.75)

pub fn highlight_color(kinship: Kinship) -> Rgb {
  match kinship {
    :moment => rgb(1, 0.08, 0.45)
    :size => rgb(0.08, 1, 0.45)
  }
}

// Holds back the brightest light, so that thick dust keeps its color and its stripes.
pub fn softened(light: Rgb) -> Rgb { light * (1.2 / (1 + light.r).pow(0.6)) }

// Lets bright colors fade gently to white, as they do on film.
pub fn developed(light: Rgb) -> Rgb {
  overflow = (light.r + light.g + light.b) * 0.03
  light.map(amount => 1 - exp(-amount - overflow))
}

// Fades the picture to black as `curtain` goes from 0 to 1.
pub fn draw_curtain(edit pass: RenderPass, curtain: F32) {
  if curtain > 0 {
    pass.fill_with_alpha(:alpha, _ => black.with_alpha(1 - (1 - curtain).powi(2)))
  }
}

// A random number from 0 to 1 for the unit square that a place is in.
pub fn cell_random(at: Vec2, salt: Int) -> F32 {
  (column, row) =
    (at.x.floor().to_int_clamped(-9999, 9999), at.y.floor().to_int_clamped(-9999, 9999))
  random((column * 20_011 + row) *% 8 +% salt)
}
