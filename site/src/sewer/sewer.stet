// One street's sewer, and everything that happens in it.
import shading { Vec2 }
import ../rules/chalk { Maker }
import ../rules/grid { Cell }
import ../rules/muck { goes_on_from, is_only_chalked }
import ./chunks { Chunks }
import ./day { Day }
import ./dice { Dice }
import ./duck { Duck }
import ./escape { Jam }
import ./forecast { Forecast }
import ./gate { Gate }
import ./gauges { Gauges }
import ./grease
import ./inflow
import ./jet { Jet }
import ./layout
import ./opening
import ./passage
import ./pick { Pick }
import ./sewage { Sewage }
import ./street { Street }
import ./winch { Winch }

pub const steps_per_second = 60
pub const step_seconds = 1 / F32(steps_per_second)

// `spray_at` is where the jet is being aimed, if it's on.
pub type Sewer {
  pub readonly street: Street,
  pub readonly sewage: Sewage,
  pub readonly chunks: Chunks = Chunks(),
  pub readonly duck: Duck = Duck(),
  pub readonly pick: Pick = Pick(),
  pub readonly jet: Jet = Jet(),
  pub readonly winch: Winch = Winch(),
  pub readonly gauges: Gauges = Gauges(),
  pub spray_at: Vec2? = none,
  pub gate: Gate = Gate(),
  steps: Int = 0,
  dice: Dice,
  clean_openness: List<F32>,
  openness: List<F32>,
  distances: List<Int>,
}
  claim every method { goes_on_from(old @sewage.muck, @sewage.muck) }

pub spec fn differs_only_in_chalk(before: Sewer, after: Sewer) -> Bool {
  is_only_chalked(before.sewage.muck, after.sewage.muck) and identical(after, Sewer {
    ..before,
    sewage: Sewage { ..before.sewage, muck: after.sewage.muck },
  })
}

pub fn Sewer.new(street: Street, seed: Int) -> Sewer {
  var dice = Dice(seed)
  sewage = opening.fill(street, edit dice)
  clean_openness = passage.when_clean(sewage.muck.berg.plan)
  distances = layout.distances_along(street.rings(), sewage.muck.berg.plan)
  Sewer { street, sewage, dice, openness: clean_openness, clean_openness, distances }
}

pub fn Sewer.seconds(self) -> F32 { F32(@steps) * step_seconds }

pub fn Sewer.day(self) -> Day { Day.after(@seconds()) }

// The cells that are still to be cut, in order.
pub fn Sewer.chalked(self) -> List<Cell> { @sewage.muck.marks.map(mark => mark.cell) }

// There's a forecast whenever chalk is waiting. It's never kept, so it can't be out of date.
pub fn Sewer.forecast(self) -> Forecast? {
  if @sewage.muck.marks.is_empty() { none } else { Forecast(@sewage.muck) }
}

// Where a forecast's blocked and too big chunks would jam.
pub fn Sewer.jams(self, forecast: Forecast) -> List<Jam> {
  forecast.dead_ends.map(end => end.jam(@distances))
}

pub fn Sewer.chalk(edit self, cells: [Cell], maker: Maker) {
  pick.chalk(edit @sewage.muck, cells, maker)
}

pub fn Sewer.rub_out(edit self) { @sewage.muck.rub_out() }

pub fn Sewer.rub_out_by(edit self, maker: Maker) { @sewage.muck.rub_out_by(maker) }

// Returns false if the winch lifts nothing.
pub fn Sewer.lift(edit self) -> Bool { @winch.lift(edit @sewage.muck) }

pub fn Sewer.step(edit self) {
  claim @street == old @street and @winch.steps_left == max(old @winch.steps_left - 1, 0)

  // A step counts as flooded just when the player is told of a flood.
  claim identical(
    @gauges.flooded_seconds,
    if @gauges.is_flooding() {
      old @gauges.flooded_seconds + step_seconds
    } else {
      old @gauges.flooded_seconds
    },
  )

  @steps += 1
  day = @day()
  inflow.pour_in(edit @sewage, edit @dice, day, step_seconds)
  @work_tools()
  @update_openness()
  @sewage.water.step(@openness, step_seconds)
  @duck.step(@sewage.water.flow, @openness, step_seconds)
  grease.step(edit @sewage, edit @dice, step_seconds)
  @chunks.step(edit @sewage, step_seconds)
  @sewage.drain()
  @gauges.step(@sewage)
}

fn Sewer.work_tools(edit self) {
  @gate.step(step_seconds)
  @winch.step()
  @pick.step(edit @sewage.muck, step_seconds)
  if @spray_at is some(target) { @jet.aim(@sewage.muck.berg, target) } else { @jet.stop() }
  @jet.step(edit @sewage, edit @chunks, edit @dice, step_seconds)
}

fn Sewer.update_openness(edit self) {
  @openness.copy_from(@clean_openness)
  passage.add_stuck_muck(edit @openness, @sewage.muck.berg)
  @chunks.clog(edit @openness, @sewage.muck.berg)
  @gate.block(edit @openness)
}
