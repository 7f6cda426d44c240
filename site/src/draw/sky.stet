// The sky, the city in the distance, and the rain.
import math { tau }
import shading {
  Rgb, Rgba, Vec2, abs, direction, floor, fract, rgb, saturate, sin, smoothstep, vec2,
}
import ../sewer/layout { street_level }
import ./paint { box, disc, mottle, tile_random }
import ./stage { Stage }

pub fn color_at(stage: Stage, at: Vec2) -> Rgb {
  haze = gradient(stage, street_level)
  sky = with_clouds(stage, with_sun_and_stars(stage, gradient(stage, at.y), at), at)
  far = sky.mix(haze * rgb(0.62, 0.66, 0.8), stage.cover(skyline(at + vec2(40, 0), 5, 10)))
  near = far.mix(haze * rgb(0.36, 0.4, 0.55), stage.cover(skyline(at, 7, 6)))
  is_window = skyline(at, 7, 6) < -0.5 and tile_random(at * 1.2) > 0.86
  pane = stage.cover(box((at * 1.2).map(fract), vec2(0.5, 0.5), vec2(0.22, 0.28)))
  if is_window { near + rgb(0.6, 0.4, 0.12) * (pane * (1 - stage.daylight)) } else { near }
}

fn gradient(stage: Stage, y: F32) -> Rgb {
  height = saturate((street_level - y) / 24)
  day = rgb(0.62, 0.76, 0.85).mix(rgb(0.14, 0.38, 0.78), height)
  night = rgb(0.035, 0.04, 0.1).mix(rgb(0.004, 0.007, 0.03), height)
  dusk = stage.daylight * (1 - stage.daylight) * 4
  clear =
    night.mix(day, stage.daylight).mix(rgb(0.95, 0.33, 0.14), dusk * (1 - height).powi(2) * 0.8)
  clear.mix(stage.skylight() * 0.3, stage.rain * 0.85)
}

// The sun rises on the left, and the moon is always opposite it.
fn with_sun_and_stars(stage: Stage, sky: Rgb, at: Vec2) -> Rgb {
  orbit = direction((stage.hour - 7) / 24 * tau) * vec2(-62, -17)
  (sun, moon) = (vec2(64, street_level + 1) + orbit, vec2(64, street_level + 1) - orbit)
  crescent = max(disc(at, moon, 1.4), -disc(at, moon + vec2(0.7, -0.35), 1.25))
  luck = tile_random(at * 0.6)
  spot = (at * 0.6).map(fract) - vec2(0.2 + fract(luck * 91) * 0.6, 0.2 + fract(luck * 37) * 0.6)
  star = smoothstep(0.1, 0.02, spot.length()) * smoothstep(0.8, 1, luck)
    * (0.7 + 0.3 * sin(stage.time * 3 + luck * 900))
  by_day = rgb(1, 0.8, 0.4)
    * (stage.cover(disc(at, sun, 1.7)) + smoothstep(9, 0, (at - sun).length()).powi(3) * 0.4)
  by_night = rgb(0.8, 0.85, 0.9) * ((stage.cover(crescent) + star) * (1 - stage.daylight))
  sky + (by_day + by_night) * (1 - stage.rain)
}

fn with_clouds(stage: Stage, sky: Rgb, at: Vec2) -> Rgb {
  place = vec2(at.x * 0.05 - stage.time * 0.02, at.y * 0.2)
  thickness = mottle(place) + stage.rain * 0.3
  shaded = 0.85 + (thickness - mottle(place - vec2(0, 0.15)) - stage.rain * 0.3) * 1.5
  sky.mix(stage.skylight() * (shaded - stage.rain * 0.5), smoothstep(0.58, 0.72, thickness) * 0.8)
}

// Blocks that are `width` wide, and up to `tallest` high.
fn skyline(at: Vec2, width: F32, tallest: F32) -> F32 {
  street_level - at.y - 1.5 - tile_random(vec2(at.x / width, width)) * tallest
}

pub fn rain_at(stage: Stage, at: Vec2) -> Rgba {
  lane = (at.x + at.y * 0.25) * 1.3
  fall = fract(at.y * 0.07 - stage.time * 2.2 + tile_random(vec2(lane, 0)) * 9)
  streak = smoothstep(0.09, 0.02, abs(fract(lane) - 0.5)) * smoothstep(0.82, 1, fall)
  (stage.skylight() + 0.25).with_alpha(streak * stage.rain * 0.6 * stage.cover(at.y - street_level))
}

// Daylight at the river's mouth is seen through an arcade. This is negative inside an arch.
pub fn arch_at(at: Vec2) -> F32 {
  across = at.x - 9.5 - floor((at.x - 9.5) / 22 + 0.5) * 22
  max(vec2(across, min(at.y - 60, 0)).length() - 7.5, at.x - 20)
}
