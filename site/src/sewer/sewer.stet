// One street's sewer, and everything that happens in it.
import ./chunks { Chunks }
import ./day { Day }
import ./dice { Dice }
import ./grease
import ./inflow
import ./opening
import ./passage
import ./sewage { Sewage }
import ./street { Street }

pub const steps_per_second = 60
pub const step_seconds = 1 / F32(steps_per_second)

pub type Sewer {
  pub readonly street: Street,
  pub readonly sewage: Sewage,
  pub readonly chunks: Chunks = Chunks(),
  steps: Int = 0,
  dice: Dice,
  clean_openness: List<F32>,
}

pub fn Sewer.new(street: Street, seed: Int) -> Sewer {
  var dice = Dice(seed)
  sewage = opening.fill(street, edit dice)
  clean_openness = passage.when_clean(sewage.muck.berg.plan)
  Sewer { street, sewage, dice, clean_openness }
}

pub fn Sewer.seconds(self) -> F32 { F32(@steps) * step_seconds }

pub fn Sewer.day(self) -> Day { Day.after(@seconds()) }

pub fn Sewer.step(edit self) {
  @steps += 1
  day = @day()
  inflow.pour_in(edit @sewage, edit @dice, day, step_seconds)
  @sewage.water.step(@openness(), step_seconds)
  grease.step(edit @sewage, edit @dice, step_seconds)
  @chunks.step(edit @sewage, step_seconds)
  @sewage.drain()
}

fn Sewer.openness(self) -> List<F32> {
  var openness = copy @clean_openness
  passage.add_stuck_muck(edit openness, @sewage.muck.berg)
  @chunks.clog(edit openness, @sewage.muck.berg)
  openness
}
