// The ground that the sewer is cut through, and its brickwork.
import graphics as g
import shading {
  Rgb, Rgba, Vec2, abs, floor, fract, noise, rgb, sin, smoothstep, transparent, vec2,
}
import ../sewer/layout { street_level }
import ./paint { brick_at, disc, mottle, tile_random }
import ./stage { Stage, hollows_at, read }

const lining: F32 = 1.9

// The far side of the tunnel, before it's lit.
pub fn back_wall(stage: Stage, map: g.Texture, at: Vec2) -> Rgb {
  hollow = hollows_at(map, at)
  brick = brick_at(at, vec2(2.4, 1))
  clay = rgb(0.075, 0.05, 0.045).mix(rgb(0.13, 0.085, 0.06), brick.shade)
  slime = smoothstep(0.45, 0.8, mottle(at * vec2(0.45, 0.07)))
  face = clay.mix(rgb(0.035, 0.07, 0.045), slime * 0.75) * (0.8 + noise(at * 3) * 0.4)
  wall = face * (0.5 + 0.5 * smoothstep(0, 0.16, brick.inset))

  // The wall curves away into shadow at the roof and the floor.
  curved = wall * (0.3 + 0.7 * smoothstep(-0.5, 3.5, hollow.r))
  pipe = rgb(0.05, 0.04, 0.04) * (0.4 + max(hollow.g, 0) * 1.5)
  pipe.mix(curved, stage.cover(-hollow.r))
}

// The cut face of the ground, which is clear wherever there's a hollow.
pub fn cutaway(stage: Stage, map: g.Texture, light: g.Texture, at: Vec2) -> Rgba {
  hollow = hollows_at(map, at)
  solid = stage.cover(max(max(hollow.r, hollow.g), street_level - at.y))
  if solid == 0 { return transparent }

  shadow = 0.55 + 0.45 * smoothstep(-lining, -lining - 2.5, hollow.r)
  var color = soil(stage, at) * shadow
  color = color.mix(drainpipe(at, hollow.g), stage.cover(-hollow.g - 0.55))
  lit = read(light, at).rgb() * 0.45 + 0.5
  color = color.mix(masonry(map, at, -hollow.r) * lit, stage.cover(-hollow.r - lining))
  color = color.mix(paving(stage, at), stage.cover(at.y - street_level - 1))
  color.with_alpha(solid)
}

// Rings of brick that follow the tunnel.
fn masonry(map: g.Texture, at: Vec2, depth: F32) -> Rgb {
  is_upright = abs(hollows_at(map, at + vec2(0.5, 0)).r + depth)
    > abs(hollows_at(map, at + vec2(0, 0.5)).r + depth)
  brick = brick_at(vec2(if is_upright { at.y } else { at.x }, depth), vec2(1.5, lining / 2))
  clay = rgb(0.3, 0.085, 0.045).mix(rgb(0.46, 0.19, 0.09), brick.shade)
  face = clay * (0.8 + noise(at * 4) * 0.4)
  rgb(0.07, 0.045, 0.035).mix(face, smoothstep(0.03, 0.13, brick.inset))
}

fn drainpipe(at: Vec2, clearance: F32) -> Rgb {
  collar = smoothstep(0.12, 0.08, fract(at.y / 4))
  rgb(0.2, 0.22, 0.24) * (0.35 + smoothstep(0.3, 0, abs(clearance + 0.27)) * 0.5 + collar * 0.5)
}

fn paving(stage: Stage, at: Vec2) -> Rgb {
  slab = brick_at(vec2(at.x, at.y - street_level), vec2(3, 1))
  stone = rgb(0.3, 0.29, 0.28) * (0.8 + slab.shade * 0.3)
  stone * (0.4 + 0.6 * smoothstep(0.02, 0.12, slab.inset)) * (stage.skylight() * 0.8 + 0.15)
}

// Beds of loam and clay, which get darker and bluer with depth.
fn soil(stage: Stage, at: Vec2) -> Rgb {
  depth = at.y - street_level + sin(at.x * 0.05) * 2 + mottle(at * 0.12) * 4
  bed = tile_random(vec2(3, depth / 4.5))
  color = rgb(0.075, 0.036, 0.022).mix(rgb(0.016, 0.014, 0.024), smoothstep(0, 52, depth))
  grain = 0.72 + bed * 0.36 + noise(at * vec2(1.5, 3.5)) * 0.2
  with_stones(stage, color * grain, at)
}

// Some tiles of a coarse grid have a stone in them.
fn with_stones(stage: Stage, earth: Rgb, at: Vec2) -> Rgb {
  place = at.rotate(vec2(0.36, 0.11))
  luck = tile_random(place)
  middle = place.map(floor) + vec2(0.35 + fract(luck * 17) * 0.3, 0.35 + fract(luck * 59) * 0.3)
  radius = (luck - 0.62) * 0.75 + noise(at * 1.6) * 0.07
  stone = (earth * 1.35 + 0.008) * (1 - (place.y - middle.y) * 2)
  earth.mix(stone, stage.cover(disc(place, middle, radius) * 2.6))
}
