// The job of clearing a street: it takes the player's orders, and reports how the work is going.
import shading { Vec2, vec2 }
import ./crew/crew { Crew }
import ./goal { Goal, Outcome }
import ./rules/chalk { Maker }
import ./rules/muck { Tally, goes_on_from, is_only_chalked }
import ./sewer/chunks { prospects }
import ./sewer/day { Day }
import ./sewer/escape { Prospect }
import ./sewer/layout { street_level }
import ./sewer/pick { has_chalked, line }
import ./sewer/sewer { Sewer, differs_only_in_chalk }
import ./sewer/street { Street }
import ./sewer/winch { Snag, has_lifted_best, has_work, snag_in }

pub table Tool | label: Str | hint: Str {
  pick         | "Pick"     | "Drag to chalk a cut. Slice the fat small, then cut it off the wall."
  jet          | "Jet"      | "Hold to wash fat away or shove a chunk. It can't cut rag."
}

// Places are in cells.
pub type Order =
  | choose(Tool)
  | swing_gate
  | winch
  | call_crew
  | press(Vec2)
  | point(Vec2)
  | release
  | undo
  | plan
  | begin(Street)
  | pause
  | resume

// How long the player is told why the winch lifted nothing.
const snag_seconds: F32 = 4

pub const first_hand = vec2(75, 37)

const meters_per_cell: F32 = 0.2

// `fat_left` is a percentage of the fatberg that was there at first. `headroom` is how far the
// water is below the street, in meters. It `is_jammed` if a loose chunk is too big, and
// `is_blocked` if one is blocked. `winch_seconds` is how long the winch has still to wind back, and
// `snag` is why it has just lifted nothing.
pub data Report {
  street: Street,
  tool: Tool,
  day: Day,
  tally: Tally,
  fat_left: Int,
  headroom: F32,
  is_flooding: Bool,
  is_gate_shut: Bool,
  flush_saved: F32,
  winch_seconds: F32,
  snag: Snag?,
  is_jammed: Bool,
  is_blocked: Bool,
  has_crew: Bool,
  can_undo: Bool,
  is_planning: Bool,
  outlook: Outlook?,
  outcome: Outcome?,
}

// The forecast in figures: the kind of each chunk, and what `fat_left` would be.
pub data Outlook { chunks: List<Prospect>, fat_left: Int }

// Why the winch lifted nothing, and when.
data Refusal { snag: Snag, at: F32 }

// `hand` is where the player is pointing. Pressing there takes the tools back from the crew.
// `strokes` counts the presses, and so is the number of the stroke that's being made.
pub type Game {
  pub readonly sewer: Sewer,
  pub readonly goal: Goal,
  pub readonly tool: Tool = :pick,
  pub readonly is_paused: Bool = false,
  pub readonly is_planning: Bool = false,
  hand: Vec2 = first_hand,
  is_pressed: Bool = false,
  strokes: Int = 0,
  crew: Crew? = none,
  refusal: Refusal? = none,
  seed: Int,
}
  // Nothing in the sewer changes while the game is paused, and the crew waits too.
  claim every pub method {
    if old @is_paused {
      identical(@sewer, old @sewer) and identical(@crew, old @crew)
    }
  }
  // A player who's planning has the pick and no crew, and nothing in the sewer changes but the
  // chalk. `obey` says so too, of every order but the one to begin a street.
  claim if @is_planning { @tool == :pick and @crew is none }
  claim every method except [obey] {
    if old @is_planning { @is_planning and differs_only_in_chalk(old @sewer, @sewer) }
  }
  // Only beginning a street starts the ledger afresh. `obey` and `step` say when they may.
  claim every method except [obey, step] { keeps_ledger(old self, self) }

spec fn keeps_ledger(before: Game, after: Game) -> Bool {
  goes_on_from(before.sewer.sewage.muck, after.sewer.sewage.muck)
}

spec fn Game.has_just_begun(self, street: Street) -> Bool {
  @sewer.street == street
    and @sewer.seconds() == 0
    and @goal.outcome() is none
    and @sewer.winch.is_ready()
}

// Whether its solid fat, stuck or loose, is down to a fifth.
spec fn Game.has_met_goal(self) -> Bool { @sewer.sewage.muck.berg.fat() * 5 <= @goal.fat_at_first }

pub fn Game.new(street: Street, seed: Int) -> Game {
  claim result.goal.fat_at_first == result.sewer.sewage.muck.berg.fat()
    and result.goal.outcome() is none

  sewer = Sewer(street, seed)
  Game { goal: Goal(sewer), sewer, seed }
}

// While the game is paused, it only hears that a tool is let go or that the pause is over.
pub fn Game.obey(edit self, order: Order) {
  spec is_playing = not old @is_paused
  spec is_lift = order is :winch
    and is_playing
    and not old @is_planning
    and (old @sewer.winch).is_ready()
    and has_work(old @sewer.sewage.muck.berg)

  claim @is_paused == (order is :pause or (old @is_paused and order is not :resume))

  // Only an order to begin a street can start the ledger afresh.
  claim if is_playing and order is :begin(street) {
    @has_just_begun(street)
  } else {
    keeps_ledger(old self, self)
  }

  // No order moves a street's goal, and only a lift clears one.
  claim if is_playing and order is :begin(_) {
    @goal.outcome() is none and @goal.fat_at_first == @sewer.sewage.muck.berg.fat()
  } else if is_lift and (old @goal.outcome()) is none {
    (@goal.outcome() is not none) == @has_met_goal()
      and @goal.fat_at_first == old @goal.fat_at_first
  } else {
    identical(@goal.outcome(), old @goal.outcome()) and @goal.fat_at_first == old @goal.fat_at_first
  }

  // A crew that's called takes no account of how the street was before.
  claim if order is :call_crew and (old @crew) is none and @crew is not none {
    identical(
      @goal.met_at(),
      if @goal.outcome() is not none and @has_met_goal() { some(@sewer.seconds()) } else { none },
    )
  }

  // The winch takes all of one chunk, or nothing, and its fat is hauled out.
  claim if is_lift {
    has_lifted_best(old @sewer.sewage.muck, @sewer.sewage.muck)
      and @sewer.winch.steps_left == 10 * sewer.steps_per_second
  } else if order is :winch {
    identical(@sewer, old @sewer)
  } else if order is not :begin(_) {
    is_only_chalked(old @sewer.sewage.muck, @sewer.sewage.muck)
      and identical(@sewer.winch, old @sewer.winch)
  }

  // It leaves the tool in hand and the crew at work, and its chunk hasn't got away.
  claim if order is :winch {
    @tool == old @tool
      and identical(@crew, old @crew)
      and @sewer.chunks.escaped == old @sewer.chunks.escaped
  }

  // All the muck that the pick is dragged over is chalked, however much is already waiting.
  claim if is_playing and order is :point(to) and old @is_pressed and old @tool == :pick {
    has_chalked(@sewer.sewage.muck, line(old @hand, to))
  }

  claim if is_playing and order is :press(at) and old @tool == :pick {
    has_chalked(@sewer.sewage.muck, line(at, at))
  }

  // Undo rubs out what's left of the player's latest stroke. It never puts fat back, or touches the
  // crew's chalk.
  claim if is_playing and order is :undo {
    before = old @sewer.sewage.muck
    latest = before.marks.last_where(mark => mark.maker != :crew)?.maker
    is_only_chalked(before, @sewer.sewage.muck)
      and @sewer.sewage.muck.marks == before.marks.filter(mark => mark.maker != latest)
  }

  // Planning starts and ends only when it's asked to, or ends when a street begins.
  claim @is_planning == match order {
    :plan if is_playing => not old @is_planning
    :begin(_) if is_playing => false
    else => old @is_planning
  }

  claim if (old @is_planning or @is_planning) and order is not :begin(_) {
    differs_only_in_chalk(old @sewer, @sewer)
  }

  // Starting to plan keeps the player's chalk, and not the crew's.
  claim if @is_planning and not old @is_planning {
    @sewer.sewage.muck.marks == (old @sewer.sewage.muck.marks).filter(mark => mark.maker != :crew)
  }

  // A press begins a stroke. Chalking only adds marks, behind the old ones and as part of that
  // stroke.
  claim @strokes == old @strokes + (if is_playing and order is :press(_) { 1 } else { 0 })
    or order is :begin(_)
  claim if order is :point(_) or (order is :press(_) and (old @crew) is none) {
    (before, after) = (old @sewer.sewage.muck.marks, @sewer.sewage.muck.marks)
    before.is_prefix_of(after)
      and every mark in after[before.size..] { mark.maker == :stroke(@strokes) }
  }

  if @is_paused and order is not :release | :resume { return }
  if @is_planning and order is :choose(:jet) | :swing_gate | :winch | :call_crew { return }
  match order {
    :choose(tool) => {
      @tool = tool
      @sewer.rub_out()
    }
    :swing_gate => @sewer.gate.is_shut = not @sewer.gate.is_shut
    :winch => @work_winch()
    :call_crew => {
      @crew = if @crew is none { Crew(@hand) } else { none }
      @sewer.rub_out()
      @goal.reopen(@sewer)
    }
    :press(at) => {
      if @crew.take() is not none { @sewer.rub_out() }
      (@hand, @is_pressed) = (at, true)
      @strokes += 1
      @move_hand(at)
    }
    :point(at) => @move_hand(at)
    :release => @is_pressed = false
    :undo => if @latest_stroke() is some(stroke) { @sewer.rub_out_by(stroke) }
    :plan if @is_planning => @is_planning = false
    :plan => {
      @sewer.rub_out_by(:crew)
      (@tool, @crew, @refusal, @is_planning) = (:pick, none, none, true)
    }
    :begin(street) => self = Game { ..Game(street, @seed + 1), hand: @hand, crew: @crew }
    :pause => @is_paused = true
    :resume => @is_paused = false
  }
}

fn Game.work_winch(edit self) {
  proved require not @is_planning

  if @sewer.lift() {
    @refusal = none
    @goal.note_if_met(@sewer)
  } else if @sewer.winch.is_ready() {
    @refusal = Refusal { snag: snag_in(@sewer.sewage.muck.berg), at: @sewer.seconds() }
  }
}

fn Game.move_hand(edit self, to: Vec2) {
  if @is_pressed and @tool == :pick { @sewer.chalk(line(@hand, to), :stroke(@strokes)) }
  @hand = to
}

// Marks keep their order, so the latest stroke that has any left made the last of the player's.
fn Game.latest_stroke(self) -> Maker? {
  @sewer.sewage.muck.marks.last_where(mark => mark.maker != :crew)?.maker
}

pub fn Game.step(edit self) {
  spec is_waiting = old @is_paused or old @is_planning

  claim if is_waiting { identical(self, old self) } else { not @is_paused and not @is_planning }

  // A step begins a street only when the crew moves on from one that was already clear, and whose
  // goal has been met since the crew was called.
  claim keeps_ledger(old self, self)
    or (old @goal.outcome() is not none
      and old @goal.met_at() is not none
      and old @crew is not none
      and @has_just_begun(old @sewer.street.next()))

  // A street becomes clear just when its solid fat, stuck or loose, is down to a fifth.
  claim if not is_waiting and (old @goal.outcome()) is none {
    @goal.fat_at_first == old @goal.fat_at_first
      and (@goal.outcome() is not none) == @has_met_goal()
  }

  // The figures of a street that's clear stay as they are, until the crew moves on.
  claim (old @goal.outcome()) is none
    or identical(@goal.outcome(), old @goal.outcome())
    or @has_just_begun(old @sewer.street.next())

  // The winch only winds back, so the crew never uses it.
  claim is_waiting
    or @sewer.winch.steps_left == max(old @sewer.winch.steps_left - 1, 0)
    or @has_just_begun(old @sewer.street.next())

  if @is_paused or @is_planning { return }
  @sewer.spray_at = if @is_pressed and @tool == :jet { @hand } else { none }
  if edit @crew is some(crew) { crew.work(edit @sewer) }
  @sewer.step()
  if @crew is not none and @goal.is_time_to_move_on(@sewer) {
    @obey(:begin(@sewer.street.next()))
  } else {
    @goal.note_if_met(@sewer)
  }
}

// Where the tool is, whoever has it.
pub fn Game.workplace(self) -> Vec2 { @crew?.spot else @hand }

fn Game.recent_snag(self) -> Snag? {
  refusal = try @refusal
  if @sewer.seconds() < refusal.at + snag_seconds { refusal.snag } else { none }
}

fn Game.outlook(self) -> Outlook? {
  claim (result is none) == @sewer.sewage.muck.marks.is_empty()

  forecast = try @sewer.forecast()
  Outlook {
    chunks: forecast.chunks.map(chunk => chunk.prospect),
    fat_left: @goal.as_percent(forecast.fat_left(@sewer.sewage.muck)),
  }
}

pub fn Game.report(self) -> Report {
  claim result.tally == @sewer.sewage.muck.tally()
  claim result.fat_left == @goal.fat_left(@sewer) and identical(result.outcome, @goal.outcome())
  claim result.is_flooding == @sewer.is_flooding()

  loose = prospects(@sewer.sewage.muck.berg).values()
  Report {
    street: @sewer.street,
    tool: @tool,
    day: @sewer.day(),
    tally: @sewer.sewage.muck.tally(),
    fat_left: @goal.fat_left(@sewer),
    headroom: max(@sewer.manhole_level - street_level, 0) * meters_per_cell,
    is_flooding: @sewer.is_flooding(),
    is_gate_shut: @sewer.gate.is_shut,
    flush_saved: @sewer.flush_saved(),
    winch_seconds: @sewer.winch.seconds_left(),
    snag: @recent_snag(),
    is_jammed: loose.has(:too_big),
    is_blocked: loose.has(:blocked),
    has_crew: @crew is not none,
    can_undo: @latest_stroke() is not none,
    is_planning: @is_planning,
    outlook: @outlook(),
    outcome: @goal.outcome(),
  }
}
