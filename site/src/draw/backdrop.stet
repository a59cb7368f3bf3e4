// What's behind the comet: the distant stars, the Milky Way, and the star that it orbits.
import shading { Rgb, Vec2, black, exp, floor, noise, rgb, sin, smoothstep, vec2 }
import ./light { cell_random, starlight }

const star_radius: F32 = 0.05

// `at` is in CSS pixels.
pub fn distant_stars(at: Vec2, time: F32) -> Rgb {
  crowding = milky_way_band(at)
  star_layer(at, 13, time) * (0.035 + crowding * 0.14)
    + star_layer(at + 500, 41, time) * 0.3
    + star_layer(at - 900, 150, time) * 1.5
}

// One star in each square of this size, most of which are faint.
fn star_layer(at: Vec2, spacing: F32, time: F32) -> Rgb {
  cell = at / spacing
  place = cell.map(floor) + vec2(cell_random(cell, 0), cell_random(cell, 1)) * 0.7 + 0.15
  distance_squared = ((cell - place) * spacing).length_squared()
  if distance_squared > 16 { return black }

  (magnitude, warmth) = (cell_random(cell, 2), cell_random(cell, 3))
  twinkle = 0.85 + 0.15 * sin(time * (1 + warmth * 2) + magnitude * 90)
  rgb(0.6, 0.75, 1).mix(rgb(1, 0.8, 0.6), warmth)
    * (magnitude.powi(4) * twinkle * exp(-distance_squared / (0.35 + spacing * 0.006)))
}

fn milky_way_band(at: Vec2) -> F32 { exp(-((at.dot(vec2(0.5, 0.87)) - 60) / 250).powi(2)) }

pub fn milky_way(at: Vec2) -> Rgb {
  (clouds, lanes) = (rough_noise(at / 190), rough_noise(at / 120 + 40))
  glow = milky_way_band(at) * clouds * clouds * smoothstep(0.7, 0.3, lanes)
  rgb(0.0012, 0.0018, 0.0055) + rgb(0.008, 0.011, 0.03).mix(rgb(0.024, 0.013, 0.026), clouds) * glow
}

// Noise at three scales. Rotating by a long vector also scales, and hides the noise's grid.
pub fn rough_noise(at: Vec2) -> F32 {
  noise(at) * 0.55
    + noise(at.rotate(vec2(1.9, 1.3))) * 0.3
    + noise(at.rotate(vec2(-2.4, 5.1))) * 0.15
}

// The star's disk and its corona, at a place in the sky.
pub fn star(at: Vec2, time: F32) -> Rgb {
  (radii, outward) = (at.length() / star_radius, at.normalize_or_zero())
  streamers = noise(outward * 2.5 + time * 0.06) * 0.65
    + noise(outward * 8 - time * 0.09 + radii * 0.05) * 0.35
  corona = (0.7 + streamers * streamers * 3.2) / (0.2 + radii).powi(3)
  starlight * (smoothstep(1.08, 0.85, radii) * 8)
    + rgb(1, 0.42, 0.1) * (corona * 2.2)
    + rgb(1, 0.5, 0.25) * (0.09 / (1 + radii * radii * 0.12))
}
