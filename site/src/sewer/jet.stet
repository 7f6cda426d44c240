// The water jet. It washes fat back into the stream and shoves chunks along, but it can't cut rag,
// and its water adds to what's in the sewer.
import math { tau }
import shading { Vec2, direction, vec2 }
import ../rules/berg { Berg }
import ../rules/grid { Cell }
import ../rules/load { Load }
import ./chunks { Chunks }
import ./dice { Dice }
import ./grease { soft_lump }
import ./layout { cell_under, line }
import ./sewage { Sewage }
import ./water { Drop }

const stand_off = 6
const range = 16
const speed: F32 = 48

// Each of these is how many there are in a second.
const drops_sprayed: F32 = 30
const bites: F32 = 20

const shove: F32 = 26

// `reach` is how far the spray goes before it hits something.
pub type Jet {
  pub readonly nozzle: Vec2 = Vec2.zero(),
  pub readonly heading: Vec2 = vec2(1, 0),
  pub readonly reach: F32 = 0,
  pub readonly is_spraying: Bool = false,
}

pub fn Jet.new() -> Jet { Jet {} }

pub fn Jet.stop(edit self) { @is_spraying = false }

// Brings the nozzle to where it has a clear shot at the target, from upstream if it can.
pub fn Jet.aim(edit self, berg: Berg, target: Vec2) {
  stance = @best_stance(berg, target) else return @stop()
  @nozzle = @glide(berg, stance.nozzle, target)
  @heading = (target - @nozzle).normalize() else stance.heading
  @reach = @reach_toward(berg, target)
  @is_spraying = true
}

pub fn Jet.step(self, edit sewage: Sewage, edit chunks: Chunks, edit dice: Dice, seconds: F32) {
  if not @is_spraying or obstacle_at(sewage.muck.berg, @nozzle) is not none { return }
  if dice.chance(drops_sprayed * seconds) {
    velocity = @heading * speed + dice.scatter(3)
    sewage.admit(Drop { at: @nozzle, velocity, foam: 1, luck: dice.roll() })
  }

  if not dice.chance(bites * seconds) { return }
  aim = (@heading + dice.scatter(0.2)).normalize_or_zero()
  shot = shoot(sewage.muck.berg, @nozzle, aim)
  cell = shot.fat else return
  loose = sewage.muck.berg.loose
  if loose.first_where(piece => piece.cell == cell) is some(hit) {
    chunks.shove(hit.chunk, aim * (shove / F32(loose.count(piece => piece.chunk == hit.chunk) + 6)))
  }

  splash =
    sewage.pour(Drop { at: shot.front, velocity: dice.scatter(12), foam: 1, luck: dice.roll() })
  is_soft = sewage.muck.berg.load_at(cell).fat <= soft_lump
  sewage.muck.scour(splash, cell, Load { fat: if is_soft { soft_lump } else { 1 } })
}

// ## Where the nozzle stands

// `clear` and `buried` count the open cells and the solid ones between the nozzle and the target.
data Stance { nozzle: Vec2, heading: Vec2, clear: Int, buried: Int }

fn Jet.best_stance(self, berg: Berg, target: Vec2) -> Stance? {
  var best: Stance? = none
  for k in 0..16 {
    stance = stance_along(berg, target, direction(F32(k) * tau / 16)) else continue
    if best is some(other) and @merit(other, target) >= @merit(stance, target) { continue }
    best = stance
  }

  best
}

fn stance_along(berg: Berg, target: Vec2, heading: Vec2) -> Stance? {
  var clear = 0, buried = 0
  while clear < stand_off and buried < range - stand_off {
    place = target - heading * F32(clear + buried + 1)
    if is_walled_off(berg, place, target) { break }
    match obstacle_at(berg, place) {
      none => clear += 1
      some(_) if clear == 0 => buried += 1
      some(_) => break
    }
  }

  if clear == 0 { return none }
  Stance { nozzle: target - heading * F32(clear + buried), heading, clear, buried }
}

// Favoring the present heading keeps the nozzle from flitting about.
fn Jet.merit(self, stance: Stance, target: Vec2) -> F32 {
  F32(stance.clear - stance.buried * 2)
    + stance.heading.dot(layout.downstream(target)) * 2
    + stance.heading.dot(@heading)
}

// A nozzle that's spraying goes only part of the way to its place, unless that would leave it in a
// wall or behind one.
fn Jet.glide(self, berg: Berg, place: Vec2, target: Vec2) -> Vec2 {
  if not @is_spraying { return place }
  partway = @nozzle.mix(place, 0.25)
  is_stopped = obstacle_at(berg, partway) == :wall or is_walled_off(berg, partway, target)
  if is_stopped { place } else { partway }
}

// ## Where the spray goes

// `front` is the last open place that spray gets to, and `fat` is the cell that stops it there, if
// it's stopped by fat.
data Shot { front: Vec2, fat: Cell? = none }

fn shoot(berg: Berg, from: Vec2, aim: Vec2) -> Shot {
  for half_cells in 0..range * 2 {
    front = from + aim * (F32(half_cells) / 2)
    cell = cell_under(front + aim / 2)
    if crosses_wall(berg, front, front + aim / 2) { return Shot { front } }
    if berg.load_at(cell).fat > 0 { return Shot { front, fat: cell } }
  }

  Shot { front: from + aim * range }
}

// Spray is seen to go past the target only if it hits fat there.
fn Jet.reach_toward(self, berg: Berg, target: Vec2) -> F32 {
  shot = shoot(berg, @nozzle, @heading)
  reach = (shot.front - @nozzle).length()
  if shot.fat is none { min(reach, (target - @nozzle).length()) } else { reach }
}

// ## What's in the way, at a place and along a line

// The nozzle can't spray from inside either of these. Rags and loose chunks are no obstacle to it.
type Obstacle = wall | stuck_fat

fn obstacle_at(berg: Berg, at: Vec2) -> Obstacle? {
  cell = cell_under(at)
  if berg.plan[cell] == :wall { return :wall }
  if berg.stuck[cell].fat > 0 { :stuck_fat } else { none }
}

fn crosses_wall(berg: Berg, from: Vec2, to: Vec2) -> Bool {
  line(from, to).any(cell => berg.plan[cell] == :wall)
}

// A target that's in a wall can be sprayed at from any side, though the spray stops at the bricks.
fn is_walled_off(berg: Berg, place: Vec2, target: Vec2) -> Bool {
  obstacle_at(berg, target) != :wall and crosses_wall(berg, place, target)
}
