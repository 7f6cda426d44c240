// The water jet. It washes fat back into the stream and shoves chunks along, but it can't cut rag,
// and its water adds to what's in the sewer.
import math { tau }
import shading { Vec2, direction, vec2 }
import ../rules/berg { Berg }
import ../rules/grid { Cell }
import ../rules/load { Load }
import ./chunks { Chunks }
import ./dice { Dice }
import ./grease { soft_lump }
import ./layout { cell_under }
import ./pick { line }
import ./sewage { Sewage }
import ./water { Drop }

const stand_off = 6
const range = 16
const speed: F32 = 48

// Each of these is how many there are in a second.
const drops_sprayed: F32 = 30
const bites: F32 = 20

const shove: F32 = 26

// `reach` is how far the spray goes before it hits something.
pub type Jet {
  pub readonly nozzle: Vec2 = Vec2.zero(),
  pub readonly heading: Vec2 = vec2(1, 0),
  pub readonly reach: F32 = 0,
  pub readonly is_spraying: Bool = false,
}

pub fn Jet.new() -> Jet { Jet {} }

pub fn Jet.stop(edit self) { @is_spraying = false }

// Brings the nozzle to where it has a clear shot at the target, from upstream if it can.
pub fn Jet.aim(edit self, berg: Berg, target: Vec2) {
  var best: Stance? = none
  for k in 0..16 {
    stance = stance_along(berg, target, direction(F32(k) * tau / 16)) else continue
    if best is some(other) and @merit(other, target) >= @merit(stance, target) { continue }
    best = stance
  }

  chosen = best else return @stop()

  // The nozzle glides to its place, unless that would take it behind a wall.
  glided = @nozzle.mix(chosen.nozzle, 0.25)
  @nozzle = if @is_spraying and is_in_sight(berg, glided, target) { glided } else { chosen.nozzle }
  @heading = (target - @nozzle).normalize() else chosen.heading
  (front, fat) = shoot(berg, @nozzle, @heading)
  @reach = (front - @nozzle).length()
  if fat is none { @reach = min(@reach, (target - @nozzle).length()) }
  @is_spraying = true
}

// `clear` and `buried` count the open cells and the fat ones between the nozzle and the target.
data Stance { nozzle: Vec2, heading: Vec2, clear: Int, buried: Int }

fn stance_along(berg: Berg, target: Vec2, heading: Vec2) -> Stance? {
  var clear = 0, buried = 0
  while clear < stand_off and buried < range - stand_off {
    place = target - heading * F32(clear + buried + 1)
    if not is_wall(berg, target) and crosses_wall(berg, place, target) { break }
    cell = cell_under(place)
    is_solid = berg.plan[cell] == :wall or berg.stuck[cell].fat > 0
    if is_solid and clear > 0 { break }
    if is_solid { buried += 1 } else { clear += 1 }
  }

  if clear == 0 { return none }
  Stance { nozzle: target - heading * F32(clear + buried), heading, clear, buried }
}

// Favoring the present heading keeps the nozzle from flitting about.
fn Jet.merit(self, stance: Stance, target: Vec2) -> F32 {
  F32(stance.clear - stance.buried * 2)
    + stance.heading.dot(layout.downstream(target)) * 2
    + stance.heading.dot(@heading)
}

pub fn Jet.step(self, edit sewage: Sewage, edit chunks: Chunks, edit dice: Dice, seconds: F32) {
  if not @is_spraying or not is_open(sewage.muck.berg, cell_under(@nozzle)) { return }
  if dice.chance(drops_sprayed * seconds) {
    velocity = @heading * speed + dice.scatter(3)
    sewage.admit(Drop { at: @nozzle, velocity, foam: 1, luck: dice.roll() })
  }

  if not dice.chance(bites * seconds) { return }
  aim = (@heading + dice.scatter(0.2)).normalize_or_zero()
  (front, some(cell)) = shoot(sewage.muck.berg, @nozzle, aim) else return
  loose = sewage.muck.berg.loose
  if loose.first_where(piece => piece.cell == cell) is some(hit) {
    chunks.shove(hit.chunk, aim * (shove / F32(loose.count(piece => piece.chunk == hit.chunk) + 6)))
  }

  splash = sewage.pour(Drop { at: front, velocity: dice.scatter(12), foam: 1, luck: dice.roll() })
  is_soft = sewage.muck.berg.load_at(cell).fat <= soft_lump
  sewage.muck.scour(splash, cell, Load { fat: if is_soft { soft_lump } else { 1 } })
}

fn is_open(berg: Berg, cell: Cell) -> Bool {
  berg.plan[cell] != :wall and berg.stuck[cell].fat == 0
}

fn is_wall(berg: Berg, at: Vec2) -> Bool { berg.plan[cell_under(at)] == :wall }

// Even the corner of a brick counts.
fn crosses_wall(berg: Berg, from: Vec2, to: Vec2) -> Bool {
  line(from, to).any(cell => berg.plan[cell] == :wall)
}

// A target that's in a wall can be sprayed at from anywhere outside it.
fn is_in_sight(berg: Berg, nozzle: Vec2, target: Vec2) -> Bool {
  not crosses_wall(berg, nozzle, if is_wall(berg, target) { nozzle } else { target })
}

// The last open place that spray gets to, and the cell of fat that stops it there, if any does.
fn shoot(berg: Berg, from: Vec2, aim: Vec2) -> (Vec2, Cell?) {
  for half_cells in 0..range * 2 {
    front = from + aim * (F32(half_cells) / 2)
    cell = cell_under(front + aim / 2)
    if crosses_wall(berg, front, front + aim / 2) { return (front, none) }
    if berg.load_at(cell).fat > 0 { return (front, cell) }
  }

  (from + aim * range, none)
}
