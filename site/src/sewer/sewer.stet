// One street's sewer, and everything that happens in it.
import ./day { Day }
import ./dice { Dice }
import ./inflow
import ./layout
import ./sewage { Sewage }
import ./street { Street }

pub const steps_per_second = 60
pub const step_seconds = 1 / F32(steps_per_second)

pub type Sewer {
  pub readonly street: Street,
  pub readonly sewage: Sewage,
  steps: Int = 0,
  dice: Dice,
}

pub fn Sewer.new(street: Street, seed: Int) -> Sewer {
  Sewer { street, sewage: Sewage(layout.plan(street.rings())), dice: Dice(seed) }
}

pub fn Sewer.seconds(self) -> F32 { F32(@steps) * step_seconds }

pub fn Sewer.day(self) -> Day { Day.after(@seconds()) }

pub fn Sewer.step(edit self) {
  @steps += 1
  day = @day()
  inflow.pour_in(edit @sewage, edit @dice, day, step_seconds)
  @sewage.water.step(@openness(), step_seconds)
  @sewage.drain()
}

fn Sewer.openness(self) -> List<F32> {
  @sewage.muck.berg.plan.map(ground => if ground == :wall { F32(0) } else { 1 })
}
