// The terrace of shops and houses. It's divided into equal plots, and goes on for ever both ways.
import shading { Rgb, Rgba, Vec2, abs, floor, fract, rgb, sin, smoothstep, transparent, vec2 }
import ../sewer/layout { Building, street_level }
import ./paint { box, brick_at, disc, layer, tile_random }
import ./stage { Stage }

const plot_width: F32 = 20
const first_drain = Building.chip_shop.drain

// The manhole and the skip are in a yard, which takes up these plots.
const yard_from: F32 = -2
const yard_to: F32 = -1

const trim = rgb(0.8, 0.76, 0.66)
const slate = rgb(0.06, 0.07, 0.1)
const lamplit = rgb(1.1, 0.62, 0.2)

// A house has no shop front, and `paint` is then just for its door.
data Facade { wall: Rgb, paint: Rgb, height: F32, is_shop: Bool }

fn facade_of(plot: F32) -> Facade {
  if plot == 0 {
    return Facade {
      wall: rgb(0.72, 0.62, 0.45),
      paint: rgb(0.02, 0.16, 0.5),
      height: 12,
      is_shop: true,
    }
  }

  if plot == 1 {
    return Facade {
      wall: rgb(0.38, 0.11, 0.06),
      paint: rgb(0.02, 0.22, 0.1),
      height: 15.5,
      is_shop: false,
    }
  }

  if plot == 2 {
    return Facade {
      wall: rgb(0.62, 0.36, 0.12),
      paint: rgb(0.6, 0.03, 0.03),
      height: 12,
      is_shop: true,
    }
  }

  if plot == 3 {
    return Facade {
      wall: rgb(0.33, 0.48, 0.46),
      paint: rgb(0.3, 0.08, 0.4),
      height: 12.6,
      is_shop: true,
    }
  }

  luck = tile_random(vec2(plot, 4))
  wall = rgb(0.3, 0.12, 0.08).mix(rgb(0.55, 0.4, 0.3), luck)
  Facade { wall, paint: rgb(luck * 0.5, 0.1, 0.4 - luck * 0.4), height: 11, is_shop: false }
}

// It's premultiplied, and clear where the sky shows.
pub fn color_at(stage: Stage, place: Vec2) -> Rgba {
  plot = floor((place.x - first_drain) / plot_width + 0.5)
  if yard_from <= plot <= yard_to { return railings(stage, place) }

  // From here on, x is from the middle of the plot, and y is up from the pavement.
  at = vec2(place.x - first_drain - plot * plot_width, street_level - place.y)
  facade = facade_of(plot)
  var color = shell(stage, facade, at)
  color = with_windows(stage, color, facade, at, plot)
  if facade.is_shop {
    with_shop_front(stage, color, facade, at)
  } else {
    with_door(stage, color, facade, at)
  }
}

// The wall, the roof and the chimney.
fn shell(stage: Stage, facade: Facade, at: Vec2) -> Rgba {
  light = stage.skylight()
  eaves = at.y - facade.height
  chimney = min(
    box(vec2(at.x, eaves), vec2(5.5, 1.6), vec2(1.1, 1.4)),
    box(vec2(abs(at.x - 5.5), eaves), vec2(0.5, 3.2), vec2(0.22, 0.5)),
  )
  var color = layer(transparent, rgb(0.3, 0.11, 0.06) * light, stage.cover(chimney))

  tile = brick_at(at, vec2(0.9, 0.5))
  roof = max(eaves - 1.9, abs(at.x) - 9.9 + max(eaves, 0) * 0.9)
  color = layer(color, slate * (0.8 + tile.shade * 0.5) * light, stage.cover(max(roof, -eaves)))

  brick = brick_at(at, vec2(1.1, 0.45))
  weathering = (0.86 + brick.shade * 0.14) * (0.85 + 0.15 * smoothstep(0, 0.08, brick.inset))
  wall = facade.wall * weathering * (1 - 0.4 * smoothstep(-1.4, -0.3, eaves))
  color = layer(
    color,
    wall * light.mix(stage.streetlight(), smoothstep(9, 0, at.y)),
    stage.cover(max(eaves, abs(at.x) - 9.7)),
  )
  layer(color, trim * light, stage.cover(box(vec2(at.x, eaves), Vec2.zero(), vec2(9.95, 0.22))))
}

// Rows of sash windows, some of which are lit after dark.
fn with_windows(stage: Stage, under: Rgba, facade: Facade, at: Vec2, plot: F32) -> Rgba {
  slot = vec2(at.x / 4.6, (at.y - 2.2) / 4.4).map(floor)
  middle = vec2((slot.x + 0.5) * 4.6, slot.y * 4.4 + if facade.is_shop { F32(5.2) } else { 4 })
  is_there = abs(middle.x) < 9 and middle.y > 3 and middle.y + 1.9 < facade.height
  if not is_there { return under }

  frame = box(at, middle, vec2(1.15, 1.35))
  bars = min(abs(at.x - middle.x), abs(at.y - middle.y)) - 0.06
  is_lit = tile_random(slot + vec2(plot * 7, floor(stage.hour / 5) * 9)) > 0.4
  reflection = rgb(0.1, 0.17, 0.26) * (1 + smoothstep(0.3, 0.6, sin((at.x - at.y) * 2)) * 0.5)
    * stage.skylight()
  glass = if is_lit { reflection.mix(lamplit, 1 - stage.daylight) } else { reflection }
  framed = layer(
    under,
    trim * stage.skylight(),
    stage.cover(min(frame, box(at, middle - vec2(0, 1.4), vec2(1.4, 0.14)))),
  )
  layer(framed, glass, stage.cover(max(frame + 0.18, -bars)))
}

fn with_door(stage: Stage, under: Rgba, facade: Facade, at: Vec2) -> Rgba {
  door = vec2(at.x, max(at.y - 3, 0)).length() - 1
  light = stage.streetlight()
  framed = layer(under, trim * light, stage.cover(door - 0.16))
  face = (facade.paint * light).mix(lamplit * (1 - stage.daylight * 0.7), stage.cover(3.1 - at.y))
  layer(
    layer(framed, face, stage.cover(door)),
    trim * light,
    stage.cover(disc(at, vec2(0.6, 1.5), 0.12)),
  )
}

// A lit window under a striped awning, and a board for the sign.
fn with_shop_front(stage: Stage, under: Rgba, facade: Facade, at: Vec2) -> Rgba {
  light = stage.streetlight()
  var color =
    layer(under, facade.paint * 0.5 * light, stage.cover(box(at, vec2(0, 3.7), vec2(9, 3.7))))
  glass = min(
    box(vec2(abs(at.x + 2.2), at.y), vec2(3, 2.6), vec2(2.85, 1.7)),
    box(at, vec2(6.4, 2.3), vec2(1.2, 2)),
  )
  color = layer(color, interior(stage, at), stage.cover(glass))

  scallop = abs(sin(at.x * 3.1416)) * 0.3
  awning =
    max(abs(at.y - 4.5 + scallop / 2) - 0.55 - scallop / 2, abs(at.x) - 9.4 + (at.y - 4) * 0.4)
  cloth =
    facade.paint.mix(trim, smoothstep(-0.1, 0.1, sin(at.x * 3.1416))) * (0.75 + (at.y - 4) * 0.3)
  layer(color, cloth * light, stage.cover(awning))
}

// A row of machines on a counter: fryers, grills or washers, as the viewer likes.
fn interior(stage: Stage, at: Vec2) -> Rgb {
  glow = lamplit * (0.45 + at.y * 0.13) * (1 - stage.daylight * 0.35)
  machine = vec2(fract(at.x / 2.8) * 2.8, at.y)
  is_counter = stage.cover(max(box(machine, vec2(1.4, 1.3), vec2(1.15, 1.2), 0.15), at.x - 4))
  porthole = stage.cover(disc(machine, vec2(1.4, 1.6), 0.55))
  glow.mix(rgb(0.5, 0.42, 0.34) * (1 - porthole * 0.8), is_counter)
}

// The yard has railings, and a plane tree behind them.
fn railings(stage: Stage, place: Vec2) -> Rgba {
  at = vec2(place.x, street_level - place.y)
  light = stage.skylight()
  leaves = paint.mottle(at * 0.7 + vec2(sin(stage.time) * 0.08, 0))
  var color = layer(
    transparent,
    rgb(0.1, 0.06, 0.035) * light,
    stage.cover(box(at, vec2(5, 4), vec2(0.55 - at.y * 0.03, 4))),
  )
  crown = disc(at * vec2(0.9, 1), vec2(4.5, 10), 3.6 + leaves * 2.4)
  foliage = rgb(0.03, 0.12, 0.03)
    .mix(rgb(0.2, 0.36, 0.05), smoothstep(0.3, 0.9, leaves + (at.y - 10) * 0.06))
  color = layer(color, foliage * light, stage.cover(crown))

  bars = min(max(abs(fract(at.x * 1.2) - 0.5) / 1.2 - 0.06, at.y - 2.9), abs(at.y - 2.4) - 0.07)
  layer(color, slate * 0.4 * light, stage.cover(bars))
}
