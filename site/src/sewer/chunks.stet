// Follows each loose chunk, from when it comes free until it sets again or floats off down the
// river.
import shading { Vec2, vec2 }
import ../rules/berg { Berg, cells_with_muck, filled }
import ../rules/grid { Cell, columns }
import ../rules/muck { goes_on_from }
import ../rules/pieces { Piece }
import ./drift { Motion, setting_seconds }
import ./escape { Prospect, Scout, prospect_at, prospect_if_clean, shape_of }
import ./flow { gravity }
import ./layout { middle_of, river_end, river_level }
import ./passage
import ./sewage { Sewage }

// `if_clean` is how it would stand if no muck were stuck. Drifting doesn't change that, so it's
// only worked out once.
pub type Chunk { pub readonly motion: Motion, pub readonly if_clean: Prospect, age: F32 = 0 }

// A chunk that has been counted as past the outlet, and is only there to be watched.
pub type Runaway { pub readonly pieces: List<Piece>, offset: Vec2, velocity: Vec2 }

// `escaped` counts the chunks that have reached the river. `last_seen` has the loose pieces as the
// last step left them.
pub type Chunks {
  pub readonly by_number: Map<Int, Chunk> = Map(),
  pub readonly runaways: List<Runaway> = [],
  pub readonly escaped: Int = 0,
  last_seen: List<Piece> = [],
}

pub fn Chunks.new() -> Chunks { Chunks {} }

pub fn Chunks.step(edit self, edit sewage: Sewage, seconds: F32) {
  claim goes_on_from(old sewage.muck, sewage.muck)

  for number, cells in cells_by_chunk(sewage.muck.berg) {
    if not @by_number.has(number) {
      @by_number[number] = Chunk {
        motion: @first_motion(cells[0]),
        if_clean: prospect_if_clean(sewage.muck.berg.plan, cells),
      }
    }

    @by_number[number].age += seconds
    edit motion = @by_number[number].motion
    motion.step(edit sewage.muck, sewage.water.flow, number, cells, seconds)
    if motion.idle_seconds > setting_seconds and sewage.muck.set_chunk(number) { continue }

    pieces = sewage.muck.discharge(number)
    if pieces.is_empty() { continue }
    @runaways.push(Runaway { pieces, offset: motion.offset, velocity: motion.velocity })
    @escaped += 1
  }

  loose = sewage.muck.berg.loose
  @by_number.retain((number, _) => loose.any(piece => piece.chunk == number))
  @last_seen = loose
  for edit runaway in @runaways { runaway.float(seconds) }
  @runaways.retain(runaway => runaway.sightings().any(seen => seen.at.x > river_end))
}

// A chunk that has come off the wall starts at rest. One that's part of another goes on as that
// did.
fn Chunks.first_motion(self, cell: Cell) -> Motion {
  piece = @last_seen.first_where(piece => piece.cell == cell) else return Motion()
  @by_number[piece.chunk].motion.carried_on()
}

fn cells_by_chunk(berg: Berg) -> Map<Int, List<Cell>> {
  var cells = Map<Int, List<Cell>>()
  for piece in berg.loose { cells.get_or_insert(piece.chunk, []).push(piece.cell) }
  cells
}

// How a loose chunk stands, going by the muck that's stuck now.
pub spec fn prospect_now(berg: Berg, number: Int) -> Prospect? {
  cells = berg.cells_of(number)
  prospect_at(berg.plan, cells_with_muck(berg.stuck), shape_of(cells), try cells.first())
}

pub fn prospects(berg: Berg) -> Map<Int, Prospect> {
  claim every piece in berg.loose { result.has(piece.chunk) }
  claim every number, prospect in result { prospect == prospect_now(berg, number) }

  var scout = Scout(berg.plan, filled(berg.stuck)), by_number = Map<Int, Prospect>()
  for piece in berg.loose {
    invariant scout.plan == berg.plan and scout.stuck == cells_with_muck(berg.stuck)
    invariant every number, prospect in by_number { prospect == prospect_now(berg, number) }

    if by_number.has(piece.chunk) { continue }
    by_number[piece.chunk] = scout.judge(berg.cells_of(piece.chunk))
  }

  by_number
}

pub fn Chunks.shove(edit self, number: Int, impulse: Vec2) {
  if edit @by_number.get(number) is some(chunk) { chunk.motion.velocity += impulse }
}

pub fn Chunks.clog(self, edit openness: List<F32>, berg: Berg) {
  for piece in berg.loose {
    if @by_number.get(piece.chunk) is some(chunk) {
      passage.narrow(edit openness, piece.cell, chunk.motion.openness())
    }
  }
}

// Where the muck in each of these cells appears to be, so that what's drawn on a chunk keeps up.
pub fn Chunks.places_of(self, berg: Berg, cells: [Cell]) -> List<Vec2> {
  seen = Map.of(berg.loose, piece => (piece.cell, @place_of(piece)))
  cells.map(cell => seen.get(cell) else middle_of(cell))
}

// A piece of a chunk, and where it appears to be, which may be between two cells.
pub data Sighting { piece: Piece, at: Vec2, prospect: Prospect = :gets_away, is_new: Bool = false }

pub fn Chunks.sightings(self, berg: Berg) -> List<Sighting> {
  // Each loose piece is seen, and within half a cell of where the rules have it.
  claim result.size >= berg.loose.size
  claim every i, piece in berg.loose {
    result[i].piece == piece and is_near(result[i].at, piece.cell)
  }

  claim every i, piece in berg.loose { result[i].prospect == prospect_now(berg, piece.chunk) }

  by_number = prospects(berg)
  loose = berg.loose.map(piece => Sighting {
    piece,
    at: @place_of(piece),
    prospect: by_number[piece.chunk],
    is_new: (@by_number.get(piece.chunk)?.age else 0) < 0.15,
  })

  loose + @runaways.flat_map(Runaway.sightings)
}

fn Chunks.place_of(self, piece: Piece) -> Vec2 {
  claim is_near(result, piece.cell)

  middle_of(piece.cell) + (@by_number.get(piece.chunk)?.motion.offset else Vec2.zero())
}

fn Runaway.sightings(self) -> List<Sighting> {
  @pieces.map(piece => Sighting { piece, at: middle_of(piece.cell) + @offset })
}

// Within half a cell of the cell's middle along each axis, give or take some rounding.
spec fn is_near(at: Vec2, cell: Cell) -> Bool {
  (at.x - F32(cell % columns) - 0.5).abs() <= 0.501
    and (at.y - F32(cell / columns) - 0.5).abs() <= 0.501
}

fn Runaway.float(edit self, seconds: F32) {
  sunk = @pieces.count(piece => middle_of(piece.cell).y + @offset.y > river_level)
  wet = F32(sunk) / F32(@pieces.size)
  pull = (vec2(-6, 0) - @velocity) * (wet * 8)
  @velocity += (vec2(0, gravity * (1 - wet * 2.2)) + pull) * seconds
  @offset += @velocity * seconds
}
