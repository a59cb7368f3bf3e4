// The surface of the nucleus: cratered rock, with ice and dust wherever they've been painted.
import shading {
  Rgb, Rgba, Vec2, Vec3, exp, floor, rgb, saturate, smoothstep, sqrt, transparent, vec2,
}
import ../flight { Flight }
import ../physics/pose { Pose, unturned }
import ../physics/shape { Ground, Shape }
import ../rules/patch { full_patch }
import ../world { World }
import ./backdrop { rough_noise }
import ./light { cell_random }

const rock_color = rgb(0.13, 0.115, 0.11)
const ice_color = rgb(0.3, 0.68, 1)
const dust_color = rgb(0.85, 0.36, 0.08)

// The night side gets some light, so that it can be painted too.
const night_light = rgb(0.1, 0.12, 0.17)

// A patch, as the shader needs it. `ice` and `dust` are fractions of a full one.
pub data Spot { at: Vec2, ice: F32, dust: F32 }

pub fn Spot.all(flight: Flight) -> List<Spot> {
  patches = flight.comet.nucleus.patches
  List.filled_by(patches.size, id => Spot {
    at: flight.sites[id].at,
    ice: F32(patches[id].ice) / F32(full_patch),
    dust: F32(patches[id].dust) / F32(full_patch),
  })
}

// Places are in the close-up's units, and `pixel` is the width of one pixel in those.
pub data Terrain { shape: Shape, pose: Pose, sunward: Vec2, noon: F32, pixel: F32 }

pub fn Terrain.of(world: World, pixel: F32) -> Terrain {
  comet = world.comet_at()
  Terrain {
    shape: world.scene.flight.shape,
    pose: world.pose(),
    sunward: comet.normalize_or_zero() * -1,
    noon: 2.2 / sqrt(comet.length()),
    pixel,
  }
}

// It's 0 in the shadow of the nucleus, and 1 outside it.
pub fn Terrain.daylight_at(self, at: Vec2) -> F32 {
  in_space = Ground { at: @pose.to_comet(at), bulk: 0, normal: Vec3.zero() }
  @shape.clearance(in_space, unturned(@sunward, @pose.facing))
}

pub fn Terrain.color_at(self, at: Vec2, spots: [Spot]) -> Rgba {
  on_comet = @pose.to_comet(at)
  if on_comet.length() > 1.3 { return transparent }

  height = relief(on_comet)
  smooth = @shape.ground_at(on_comet)
  coverage = smoothstep(0, @pixel * 1.5, smooth.bulk + (height - 0.5) * 0.07)
  if coverage == 0 { return transparent }

  slope = vec2(relief(on_comet + vec2(0.01, 0)) - height, relief(on_comet + vec2(0, 0.01)) - height)
  rough = Ground { ..smooth, normal: (smooth.normal - Vec3.of(slope * 9, 0)).normalize_or_zero() }
  sunward = unturned(@sunward, @pose.facing)
  exposure =
    @shape.exposure(smooth, sunward) * (0.2 + @shape.exposure(rough, sunward).powi(2) * 0.8)
  light = rgb(1, 0.9, 0.76) * (exposure * @noon)
    + night_light * (0.35 + rough.normal.z * 0.6 + rough.normal.xy().cross(sunward) * 0.3)
  (coating(on_comet, height, spots) * light).with_alpha(coverage)
}

// Bumps and craters, which are only for show.
fn relief(at: Vec2) -> F32 {
  rough_noise(at * 4 + 20) + craters(at * 2.6 + 9) * 0.3 + craters(at * 6.1 + 40) * 0.12
}

// One crater in each unit square, with a bowl inside a raised rim.
fn craters(at: Vec2) -> F32 {
  center = at.map(floor) + vec2(cell_random(at, 0), cell_random(at, 1)) * 0.3 + 0.35
  radii = (at - center).length() / (0.08 + cell_random(at, 2) * 0.18)
  smoothstep(1.35, 1, radii) * (smoothstep(0.2, 1, radii) * 1.3 - 1)
}

// Paint fills the hollows first, so a patch turns ragged as it's used up.
fn coating(at: Vec2, height: F32, spots: [Spot]) -> Rgb {
  var total: F32 = 1e-20, ice: F32 = 0, dust: F32 = 0
  for spot in spots {
    weight = exp((spot.at - at).length_squared() * -170)
    total += weight
    ice += spot.ice * weight
    dust += spot.dust * weight
  }

  cover = smoothstep(-0.08, 0.08, sqrt((ice + dust) / total) - 0.2 - saturate(height) * 0.75)
  paint = ice_color.mix(dust_color, smoothstep(0.2, 0.6, dust / (ice + dust + 1e-20)))
  rock_color.mix(paint, cover) * (0.6 + height * 0.8)
}
