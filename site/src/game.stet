// The job of clearing a street: it takes the player's orders, and reports how the work is going.
import shading { Vec2, vec2 }
import ./crew/crew { Crew }
import ./goal { Goal, Outcome }
import ./rules/chalk { Maker }
import ./rules/muck { Muck, Tally, goes_on_from, is_only_chalked }
import ./sewer/chunks { prospects }
import ./sewer/day { Day }
import ./sewer/escape { Prospect }
import ./sewer/layout { line }
import ./sewer/pick { has_chalked }
import ./sewer/sewer { Sewer, differs_only_in_chalk }
import ./sewer/street { Street }
import ./sewer/winch { Snag, has_lifted_best, has_work, snag_in }

// The promises that this file claims are spelled out there, each with the others of its rule.
part promises

pub table Tool | label: Str | hint: Str {
  pick         | "Pick"     | "Drag to chalk a cut. Slice the fat small, then cut it off the wall."
  jet          | "Jet"      | "Hold to wash fat away or shove a chunk. It can't cut rag."
}

// Places are in cells.
pub type Order =
  | choose(Tool)
  | swing_gate
  | winch
  | call_crew
  | press(Vec2)
  | point(Vec2)
  | release
  | undo
  | plan
  | begin(Street)
  | pause
  | resume

// How long the player is told why the winch lifted nothing.
const snag_seconds: F32 = 4

pub const first_hand = vec2(75, 37)

// `fat_left` is a percentage of the fatberg that was there at first. `headroom` is how far the
// water is below the street, in meters. `loose` has the prospect of each loose chunk.
// `winch_seconds` is how long the winch has still to wind back, and `snag` is why it has just
// lifted nothing.
pub data Report {
  street: Street,
  tool: Tool,
  day: Day,
  tally: Tally,
  fat_left: Int,
  headroom: F32,
  is_flooding: Bool,
  is_gate_shut: Bool,
  flush_saved: F32,
  winch_seconds: F32,
  snag: Snag?,
  loose: List<Prospect>,
  has_crew: Bool,
  can_undo: Bool,
  is_planning: Bool,
  outlook: Outlook?,
  outcome: Outcome?,
}

// The forecast in figures: the kind of each chunk, and what `fat_left` would be.
pub data Outlook { chunks: List<Prospect>, fat_left: Int }

// Why the winch lifted nothing, and when.
data Refusal { snag: Snag, at: F32 }

// `hand` is where the player is pointing. Pressing there takes the tools back from the crew.
// `strokes` counts the presses, and so is the number of the stroke that's being made.
pub type Game {
  pub readonly sewer: Sewer,
  pub readonly goal: Goal,
  pub readonly tool: Tool = :pick,
  pub readonly is_paused: Bool = false,
  pub readonly is_planning: Bool = false,
  hand: Vec2 = first_hand,
  is_pressed: Bool = false,
  strokes: Int = 0,
  crew: Crew? = none,
  refusal: Refusal? = none,
  seed: Int,
}
  claim every pub method { waits_while_paused(old self, self) }
  claim plans_alone(@is_planning, @tool, @crew)
  claim every method except [obey] { plan_goes_on(old self, self) }
  claim every method except [obey, step] { keeps_ledger(old self, self) }

pub fn Game.new(street: Street, seed: Int) -> Game {
  claim result.has_new_goal()

  sewer = Sewer(street, seed)
  Game { goal: Goal(sewer), sewer, seed }
}

// While the game is paused, it only hears that a tool is let go or that the pause is over.
pub fn Game.obey(edit self, order: Order) {
  claim pauses_on_request(old self, order, self)
  claim plans_on_request(old self, order, self)
  claim plan_keeps_own_chalk(old self, self)
  claim plan_only_chalks(old self, order, self)
  claim begins_on_request(old self, order, self)
  claim clears_only_by_lift(old self, order, self)
  claim crew_starts_afresh(old self, order, self)
  claim chalks_whole_drag(old self, order, self)
  claim chalks_under_press(old self, order, self)
  claim counts_strokes(old self, order, self)
  claim only_adds_marks(old self, order, self)
  claim undoes_latest_stroke(old self, order, self)
  claim lifts_best_or_nothing(old self, order, self)
  claim winch_leaves_the_rest(old self, order, self)

  if @is_paused and order is not :release | :resume { return }
  if @is_planning and order is :choose(:jet) | :swing_gate | :winch | :call_crew { return }
  match order {
    :choose(tool) => {
      @tool = tool
      @sewer.rub_out()
    }
    :swing_gate => @sewer.gate.is_shut = not @sewer.gate.is_shut
    :winch => @work_winch()
    :call_crew => {
      @crew = if @crew is none { Crew(@hand) } else { none }
      @sewer.rub_out()
      @goal.reopen(@sewer)
    }
    :press(at) => {
      if @crew.take() is not none { @sewer.rub_out() }
      (@hand, @is_pressed) = (at, true)
      @strokes += 1
      @move_hand(at)
    }
    :point(at) => @move_hand(at)
    :release => @is_pressed = false
    :undo => if @latest_stroke() is some(stroke) { @sewer.rub_out_by(stroke) }
    :plan if @is_planning => @is_planning = false
    :plan => {
      @sewer.rub_out_by(:crew)
      (@tool, @crew, @refusal, @is_planning) = (:pick, none, none, true)
    }
    :begin(street) => self = Game { ..Game(street, @seed + 1), hand: @hand, crew: @crew }
    :pause => @is_paused = true
    :resume => @is_paused = false
  }
}

fn Game.work_winch(edit self) {
  proved require not @is_planning

  if @sewer.lift() {
    @refusal = none
    @goal.note_if_met(@sewer)
  } else if @sewer.winch.is_ready() {
    @refusal = Refusal { snag: snag_in(@sewer.sewage.muck.berg), at: @sewer.seconds() }
  }
}

fn Game.move_hand(edit self, to: Vec2) {
  if @is_pressed and @tool == :pick { @sewer.chalk(line(@hand, to), :stroke(@strokes)) }
  @hand = to
}

// Marks keep their order, so the latest stroke that has any left made the last of the player's.
fn Game.latest_stroke(self) -> Maker? {
  @sewer.sewage.muck.marks.last_where(mark => mark.maker != :crew)?.maker
}

pub fn Game.step(edit self) {
  claim steps_only_in_play(old self, self)
  claim moves_on_only_when_done(old self, self)
  claim clears_at_goal(old self, self)
  claim keeps_outcome(old self, self)
  claim winch_only_winds_back(old self, self)

  if @is_paused or @is_planning { return }
  @sewer.spray_at = if @is_pressed and @tool == :jet { @hand } else { none }
  if edit @crew is some(crew) { crew.work(edit @sewer) }
  @sewer.step()
  if @crew is not none and @goal.is_time_to_move_on(@sewer) {
    @obey(:begin(@sewer.street.next()))
  } else {
    @goal.note_if_met(@sewer)
  }
}

// Where the tool is, whoever has it.
pub fn Game.workplace(self) -> Vec2 { @crew?.spot else @hand }

fn Game.recent_snag(self) -> Snag? {
  refusal = try @refusal
  if @sewer.seconds() < refusal.at + snag_seconds { refusal.snag } else { none }
}

fn Game.outlook(self) -> Outlook? {
  claim (result is none) == @sewer.sewage.muck.marks.is_empty()

  forecast = try @sewer.forecast()
  Outlook {
    chunks: forecast.chunks.map(chunk => chunk.prospect),
    fat_left: @goal.as_percent(forecast.fat_left(@sewer.sewage.muck)),
  }
}

pub fn Game.report(self) -> Report {
  claim result.tally == @sewer.sewage.muck.tally()
  claim result.fat_left == @goal.fat_left(@sewer) and identical(result.outcome, @goal.outcome())
  claim result.is_flooding == @sewer.gauges.is_flooding()

  Report {
    street: @sewer.street,
    tool: @tool,
    day: @sewer.day(),
    tally: @sewer.sewage.muck.tally(),
    fat_left: @goal.fat_left(@sewer),
    headroom: @sewer.gauges.headroom(),
    is_flooding: @sewer.gauges.is_flooding(),
    is_gate_shut: @sewer.gate.is_shut,
    flush_saved: @sewer.gauges.flush_saved(),
    winch_seconds: @sewer.winch.seconds_left(),
    snag: @recent_snag(),
    loose: prospects(@sewer.sewage.muck.berg).values(),
    has_crew: @crew is not none,
    can_undo: @latest_stroke() is not none,
    is_planning: @is_planning,
    outlook: @outlook(),
    outcome: @goal.outcome(),
  }
}
