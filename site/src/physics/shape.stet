// The comet's lumpy shape, and the shadows that it casts on itself. The same functions decide which
// patches are lit and shade the close-up, so what erupts is what looks lit.
//
// The shape is a few balls that are melted together, seen along the axis that it spins on. Places
// are measured from that axis, turn with the comet, and are all within about 1 of it.
import math { tau }
import shading { Vec2, Vec3, direction, exp, ln, random, saturate, smoothstep, sqrt, vec2 }
import ../rules/nucleus { patch_count }

const lobe_count = 7

// The larger this is, the sharper the creases where two lobes meet.
const crease: F32 = 34

// Turning by this much each time spreads points evenly, like the seeds of a sunflower.
const golden_angle: F32 = 2.399963

pub data Lobe { center: Vec2, radius: F32 }

pub data Shape { lobes: [Lobe; lobe_count] }

// `bulk` is the square of the ground's height, and is negative outside the outline.
pub data Ground { at: Vec2, bulk: F32, normal: Vec3 }

// Most comets that have been seen up close have a body and a head, so this one does too.
pub fn Shape.new(seed: Int) -> Shape {
  var lobes = [Lobe { center: vec2(-0.27, 0), radius: 0.6 }; lobe_count]
  lobes[1] = Lobe { center: direction(random(seed) - 0.5) * 0.56, radius: 0.41 }
  for k in 2..lobe_count {
    parent = lobes[k % 2]
    bearing = (F32(k) + random(seed * 16 + k) * 0.8) * tau / 5
    radius = parent.radius * (0.42 + random(seed * 16 + k + 8) * 0.2)
    lobes[k] = Lobe {
      center: parent.center + direction(bearing) * (parent.radius * 1.24 - radius),
      radius,
    }
  }

  Shape { lobes }
}

fn Lobe.bulk_at(self, at: Vec2) -> F32 { @radius * @radius - (at - @center).length_squared() }

pub fn Shape.ground_at(self, at: Vec2) -> Ground {
  var total: F32 = 1e-30, center = Vec2.zero()
  for lobe in @lobes {
    weight = exp(lobe.bulk_at(at) * crease)
    total += weight
    center += lobe.center * weight
  }

  bulk = ln(total) / crease
  Ground { at, bulk, normal: Vec3.of(at - center / total, sqrt(max(bulk, 0))).normalize_or_zero() }
}

// The close-up draws a ragged outline, which strays a little beyond the smooth one.
pub fn Shape.covers(self, at: Vec2) -> Bool { @ground_at(at).bulk > -0.045 }

// How much of the star the ground can see past the lobes that stand in the way, from 0 to 1.
pub fn Shape.clearance(self, ground: Ground, sunward: Vec2) -> F32 {
  var ridge: F32 = -1
  for lobe in @lobes {
    nearest = ground.at + sunward * max((lobe.center - ground.at).dot(sunward), 0)
    ridge = max(ridge, lobe.bulk_at(nearest))
  }

  smoothstep(0.03, 0, ridge - ground.bulk)
}

// The share of the noon light that the ground gets. It's rough, so it catches even a low sun well.
pub fn Shape.exposure(self, ground: Ground, sunward: Vec2) -> F32 {
  sqrt(saturate(ground.normal.xy().dot(sunward))) * @clearance(ground, sunward)
}

// The ground under each patch.
pub fn Shape.sites(self) -> List<Ground> {
  List.filled_by(patch_count, id => {
    bearing = direction(F32(id) * golden_angle)
    @ground_at(bearing * (@reach(bearing) * sqrt((F32(id) + 0.5) / F32(patch_count)) * 0.97))
  })
}

// How far it is to the outline in this direction.
fn Shape.reach(self, bearing: Vec2) -> F32 {
  var distance: F32 = 0
  while @ground_at(bearing * (distance + 0.01)).bulk > 0 { distance += 0.01 }
  distance
}
