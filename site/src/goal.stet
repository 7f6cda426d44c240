// A street's goal, which is to get its fatberg down to a fifth.
import ./sewer/sewer { Sewer }

// A street is clear once no more than this much of its fatberg is left.
pub const clear_percent = 20

// How long the crew stays in a street once the goal is met.
const rest_seconds: F32 = 12

// The figures of the moment that a street became clear.
pub data Outcome { seconds: F32, flooded_seconds: F32, chunks: Int }

// A street that's clear keeps its Outcome, though its fat may grow back. So calling the crew
// reopens the goal, and `at` is when it was first met since then.
type Progress = unmet | met(outcome: Outcome, at: F32) | reopened(outcome: Outcome)

pub type Goal { pub readonly fat_at_first: Size, progress: Progress = :unmet }

pub fn Goal.new(sewer: Sewer) -> Goal { Goal { fat_at_first: solid_fat(sewer) } }

// Cutting a chunk free isn't enough. It has to leave.
fn solid_fat(sewer: Sewer) -> Int {
  berg = sewer.sewage.muck.berg
  berg.stuck.sum(load => load.fat) + berg.loose.sum(piece => piece.load.fat)
}

pub fn Goal.fat_left(self, sewer: Sewer) -> Int {
  spec left = sewer.sewage.muck.berg.fat()

  claim (result - 1) * @fat_at_first < left * 100 <= result * @fat_at_first

  @as_percent(solid_fat(sewer))
}

// It's rounded up, so the gauge never shows the goal before it's reached.
pub fn Goal.as_percent(self, fat: Int) -> Int { (fat * 100).ceil_div(@fat_at_first) }

// It's none until the street is clear.
pub fn Goal.outcome(self) -> Outcome? {
  match @progress {
    :unmet => none
    :met(outcome, _) | :reopened(outcome) => outcome
  }
}

pub fn Goal.met_at(self) -> F32? {
  if @progress is :met(_, at) { at } else { none }
}

pub fn Goal.note_if_met(edit self, sewer: Sewer) {
  if @progress is :met(_, _) or @fat_left(sewer) > clear_percent { return }
  outcome = @outcome() else Outcome {
    seconds: sewer.seconds(),
    flooded_seconds: sewer.gauges.flooded_seconds,
    chunks: sewer.chunks.escaped,
  }

  @progress = :met(outcome, sewer.seconds())
}

// In a street that's clear, this has the goal be met afresh, which it may be at once.
pub fn Goal.reopen(edit self, sewer: Sewer) {
  @progress = :reopened(@outcome() else return)
  @note_if_met(sewer)
}

pub fn Goal.is_time_to_move_on(self, sewer: Sewer) -> Bool {
  @met_at() is some(at) and sewer.seconds() > at + rest_seconds
}
