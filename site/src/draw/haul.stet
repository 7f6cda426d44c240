// Where a chunk that the winch has lifted is seen, as it comes out of the manhole and drops into
// the skip. It has already been counted as hauled out.
import shading { Vec2, mix, smoothstep, vec2 }
import ../sewer/chunks { Sighting }
import ../sewer/layout { manhole, middle_of, street_level }
import ../sewer/winch { Winch, winding_seconds }
import ./fixtures { skip_at }

// It rises, swings across and drops. These are how long after the lift it starts to do the last
// two.
const swing_at: F32 = 0.9
const drop_at: F32 = 1.7

// Its foot goes from down in the shaft to above the worker's head.
const shaft_level = street_level + 10
const swing_level = street_level - 5.5

pub fn sightings(winch: Winch) -> List<Sighting> {
  if winch.is_ready() { return [] }
  places = winch.load.map(piece => middle_of(piece.cell))
  shift = foot_after(winding_seconds - winch.seconds_left()) - foot_of(places)

  // What's in the skip is out of sight.
  winch.load
    .map(piece => Sighting { piece, at: middle_of(piece.cell) + shift })
    .filter(seen => seen.at.x > manhole.left - 4 or seen.at.y < skip_at.y)
}

// The middle of a chunk's bottom row, if that were as wide as the chunk.
fn foot_of(places: [Vec2]) -> Vec2 {
  var low = places[0], high = places[0]
  for at in places { (low, high) = (low.min(at), high.max(at)) }
  vec2((low.x + high.x) / 2, high.y)
}

fn foot_after(seconds: F32) -> Vec2 {
  falling = max(seconds - drop_at, 0)
  vec2(
    mix((manhole.left + manhole.right) / 2, skip_at.x, smoothstep(swing_at, drop_at, seconds)),
    mix(shaft_level, swing_level, smoothstep(0, swing_at, seconds)) + falling * falling * 20,
  )
}
