// The streets that need clearing, from the easiest to the hardest.
import ./layout { Ring }

pub table Street | title: Str {
  dripping_lane  | "Dripping Lane"
  lard_street    | "Lard Street"
  tallow_row     | "Tallow Row"
}

pub fn Street.next(self) -> Street { Street.all[(Int(self) + 1) % Street.all.size] }

// A fatberg that's there when work begins. It reaches `reach` cells each way from its middle, and
// grows `thickness` cells out from the wall at its thickest. The water has `gap` cells to get
// through.
pub data Mound { x: F32, y: F32, reach: F32, thickness: F32, gap: F32 }

pub table Street.mounds(self) -> List<Mound> {
  :dripping_lane => [mound(75, 37.5, 26, 7.5, 4.1)]
  :lard_street   => [mound(58, 36, 17, 6, 4.6), mound(94, 38, 18, 7, 4.1)]
  :tallow_row    => [mound(72, 37, 24, 7.5, 3.8), mound(101, 38, 11, 5, 4.5), mound(97, 56, 13, 4, 4)]
}

pub fn Street.rings(self) -> List<Ring> {
  match self {
    // One wide bend.
    :dripping_lane => [
      ring(34, 35.5, 6.5),
      ring(106, 38.5, 6.5),
      ring(113, 40.5, 6),
      ring(117, 44.5, 5.2),
      ring(118.5, 49, 4.6),
      ring(117, 53.5, 5),
      ring(112, 56.5, 5.5),
      ring(105, 57.5, 5.5),
      ring(24, 58.5, 5.5),
    ]
    // A tighter bend, and a pinch in the lower gallery.
    :lard_street => [
      ring(34, 35.5, 6.5),
      ring(70, 36.2, 7.2),
      ring(108, 38.5, 6.2),
      ring(116, 42, 5),
      ring(119, 48.5, 4),
      ring(116, 54, 4.8),
      ring(108, 56.5, 5.5),
      ring(72, 57.5, 5.5),
      ring(62, 59.8, 3.3),
      ring(56, 59.9, 3.3),
      ring(46, 58, 5.5),
      ring(24, 58.5, 5.5),
    ]
    // A narrow bend, and a dip where the roof comes down to the water.
    :tallow_row => [
      ring(34, 35.5, 6.5),
      ring(60, 36.3, 7),
      ring(92, 37, 7.2),
      ring(110, 39.5, 5.5),
      ring(118, 43, 4.2),
      ring(120, 48.5, 3.4),
      ring(117, 53.5, 4.2),
      ring(108, 56, 5),
      ring(86, 57, 5),
      ring(72, 59.8, 4),
      ring(62, 60, 4),
      ring(48, 58.5, 5),
      ring(24, 59, 5),
    ]
  }
}

fn ring(x: F32, y: F32, radius: F32) -> Ring { Ring { x, y, radius } }

fn mound(x: F32, y: F32, reach: F32, thickness: F32, gap: F32) -> Mound {
  Mound { x, y, reach, thickness, gap }
}
