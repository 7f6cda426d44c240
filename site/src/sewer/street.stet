// The streets that need clearing, from the easiest to the hardest.
import ./layout { Ring }

pub table Street | title: Str {
  dripping_lane  | "Dripping Lane"
  lard_street    | "Lard Street"
  tallow_row     | "Tallow Row"
}

pub fn Street.rings(self) -> List<Ring> {
  match self {
    // One wide bend.
    :dripping_lane => [
      ring(34, 35.5, 6.5),
      ring(106, 39.5, 6.5),
      ring(114, 42, 6),
      ring(118, 49, 4.6),
      ring(115, 56, 5.2),
      ring(107, 59, 5.5),
      ring(24, 60, 5.5),
    ]
    // A tighter bend, and a pinch in the lower gallery.
    :lard_street => [
      ring(34, 35.5, 6.5),
      ring(70, 36.5, 7.5),
      ring(108, 39, 6),
      ring(116, 42, 5),
      ring(119, 49, 4),
      ring(116, 55, 4.8),
      ring(108, 57, 5.5),
      ring(72, 58.5, 5.5),
      ring(62, 60.5, 3.6),
      ring(56, 60.5, 3.6),
      ring(46, 59.5, 5.5),
      ring(24, 60, 5.5),
    ]
    // A narrow bend, and a sump that holds back whatever floats.
    :tallow_row => [
      ring(34, 35.5, 6.5),
      ring(60, 37, 7),
      ring(92, 37.5, 7.5),
      ring(110, 40, 5.5),
      ring(118, 43, 4.2),
      ring(120, 49, 3.2),
      ring(117, 54, 4.2),
      ring(108, 56, 5),
      ring(88, 57, 5),
      ring(72, 62.5, 4.6),
      ring(62, 62.5, 4.6),
      ring(46, 59, 5),
      ring(24, 59.5, 5),
    ]
  }
}

fn ring(x: F32, y: F32, radius: F32) -> Ring { Ring { x, y, radius } }
