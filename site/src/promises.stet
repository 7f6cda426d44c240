// What the game promises, rule by rule. Each promise is claimed in game.stet: of every order, of
// every step, or else of the Game itself. `before` and `after` are the game on either side of that.
// app.stet adds that nothing on the page has another way to change the fat, or to rub out chalk.
part of game

// ## Pausing

// A pause starts and ends only when it's asked to.
spec fn pauses_on_request(before: Game, order: Order, after: Game) -> Bool {
  after.is_paused == (order is :pause or (before.is_paused and order is not :resume))
}

// Nothing in the sewer changes while the game is paused, and the crew waits too.
spec fn waits_while_paused(before: Game, after: Game) -> Bool {
  if before.is_paused {
    identical(after.sewer, before.sewer) and identical(after.crew, before.crew)
  }
}

spec fn Game.is_waiting(self) -> Bool { @is_paused or @is_planning }

// A step changes nothing during a pause or a plan, and never starts either.
spec fn steps_only_in_play(before: Game, after: Game) -> Bool {
  if before.is_waiting() { identical(after, before) } else { not after.is_waiting() }
}

// ## Planning

// Planning starts and ends only when it's asked to, or ends when a street begins.
spec fn plans_on_request(before: Game, order: Order, after: Game) -> Bool {
  after.is_planning == match order {
    :plan if not before.is_paused => not before.is_planning
    :begin(_) if not before.is_paused => false
    else => before.is_planning
  }
}

// A player who's planning has the pick, and no crew.
spec fn plans_alone(is_planning: Bool, tool: Tool, crew: Crew?) -> Bool {
  if is_planning { tool == :pick and crew is none }
}

// Starting to plan keeps the player's chalk, and not the crew's.
spec fn plan_keeps_own_chalk(before: Game, after: Game) -> Bool {
  if after.is_planning and not before.is_planning {
    after.muck().marks == before.muck().marks.filter(mark => mark.maker != :crew)
  }
}

// From the start of a plan to its end, no order changes anything in the sewer but the chalk, unless
// it begins a street.
spec fn plan_only_chalks(before: Game, order: Order, after: Game) -> Bool {
  if (before.is_planning or after.is_planning) and order is not :begin(_) {
    differs_only_in_chalk(before.sewer, after.sewer)
  }
}

// Nor does anything else, and only an order ends a plan.
spec fn plan_goes_on(before: Game, after: Game) -> Bool {
  if before.is_planning {
    after.is_planning and differs_only_in_chalk(before.sewer, after.sewer)
  }
}

// ## The ledger, which starts afresh only when a street begins

spec fn Game.muck(self) -> read Muck { @sewer.sewage.muck }

spec fn keeps_ledger(before: Game, after: Game) -> Bool {
  goes_on_from(before.muck(), after.muck())
}

spec fn Game.has_just_begun(self, street: Street) -> Bool {
  @sewer.street == street
    and @sewer.seconds() == 0
    and @goal.outcome() is none
    and @sewer.winch.is_ready()
}

// The order to begin a street does, and no other order can.
spec fn begins_on_request(before: Game, order: Order, after: Game) -> Bool {
  if not before.is_paused and order is :begin(street) {
    after.has_just_begun(street)
  } else {
    keeps_ledger(before, after)
  }
}

// A step begins a street only when the crew moves on from one that was already clear, and whose
// goal has been met since the crew was called.
spec fn moves_on_only_when_done(before: Game, after: Game) -> Bool {
  keeps_ledger(before, after)
    or (before.goal.outcome() is not none
      and before.goal.met_at() is not none
      and before.crew is not none
      and after.has_just_begun(before.sewer.street.next()))
}

// ## The goal

// A street's goal goes by the fat that it has at first, and it isn't clear then.
spec fn Game.has_new_goal(self) -> Bool {
  @goal.outcome() is none and @goal.fat_at_first == @muck().berg.fat()
}

// Whether its solid fat, stuck or loose, is down to a fifth.
spec fn Game.has_met_goal(self) -> Bool { @muck().berg.fat() * 5 <= @goal.fat_at_first }

// Whether the goal is the same, and the street is clear just if that's met.
spec fn is_judged_by_goal(before: Game, after: Game) -> Bool {
  after.goal.fat_at_first == before.goal.fat_at_first
    and (after.goal.outcome() is not none) == after.has_met_goal()
}

// A street becomes clear at just the step that meets its goal.
spec fn clears_at_goal(before: Game, after: Game) -> Bool {
  if not before.is_waiting() and before.goal.outcome() is none { is_judged_by_goal(before, after) }
}

// No order moves a street's goal, and only a lift clears one.
spec fn clears_only_by_lift(before: Game, order: Order, after: Game) -> Bool {
  if not before.is_paused and order is :begin(_) {
    after.has_new_goal()
  } else if before.lifts_on(order) and before.goal.outcome() is none {
    is_judged_by_goal(before, after)
  } else {
    identical(after.goal.outcome(), before.goal.outcome())
      and after.goal.fat_at_first == before.goal.fat_at_first
  }
}

// The figures of a street that's clear stay as they are, until the crew moves on.
spec fn keeps_outcome(before: Game, after: Game) -> Bool {
  before.goal.outcome() is none
    or identical(after.goal.outcome(), before.goal.outcome())
    or after.has_just_begun(before.sewer.street.next())
}

// A crew that's called takes no account of how the street was before.
spec fn crew_starts_afresh(before: Game, order: Order, after: Game) -> Bool {
  is_done = after.goal.outcome() is not none and after.has_met_goal()
  if order is :call_crew and before.crew is none and after.crew is not none {
    identical(after.goal.met_at(), if is_done { some(after.sewer.seconds()) } else { none })
  }
}

// ## The chalk

// All the muck that the pick is dragged over is chalked, however much is already waiting.
spec fn chalks_whole_drag(before: Game, order: Order, after: Game) -> Bool {
  if not before.is_paused and order is :point(to) and before.is_pressed and before.tool == :pick {
    has_chalked(after.muck(), line(before.hand, to))
  }
}

// So is the muck that it's pressed on.
spec fn chalks_under_press(before: Game, order: Order, after: Game) -> Bool {
  if not before.is_paused and order is :press(at) and before.tool == :pick {
    has_chalked(after.muck(), line(at, at))
  }
}

// A press begins a stroke.
spec fn counts_strokes(before: Game, order: Order, after: Game) -> Bool {
  is_press = not before.is_paused and order is :press(_)
  after.strokes == before.strokes + (if is_press { 1 } else { 0 }) or order is :begin(_)
}

// Chalking only adds marks, behind the old ones and as part of that stroke.
spec fn only_adds_marks(before: Game, order: Order, after: Game) -> Bool {
  (earlier, marks) = (before.muck().marks, after.muck().marks)
  if order is :point(_) or (order is :press(_) and before.crew is none) {
    earlier.is_prefix_of(marks)
      and every mark in marks[earlier.size..] { mark.maker == :stroke(after.strokes) }
  }
}

// Undo rubs out what's left of the player's latest stroke. It never puts fat back, or touches the
// crew's chalk.
spec fn undoes_latest_stroke(before: Game, order: Order, after: Game) -> Bool {
  latest = before.muck().marks.last_where(mark => mark.maker != :crew)?.maker
  if not before.is_paused and order is :undo {
    is_only_chalked(before.muck(), after.muck())
      and after.muck().marks == before.muck().marks.filter(mark => mark.maker != latest)
  }
}

// ## The winch

spec fn Game.lifts_on(self, order: Order) -> Bool {
  order is :winch and not @is_waiting() and @sewer.winch.is_ready() and has_work(@muck().berg)
}

// The winch takes all of one chunk, or nothing, and its fat is hauled out. No other order takes any
// muck, or touches the winch.
spec fn lifts_best_or_nothing(before: Game, order: Order, after: Game) -> Bool {
  if before.lifts_on(order) {
    has_lifted_best(before.muck(), after.muck())
      and after.sewer.winch.steps_left == 10 * sewer.steps_per_second
  } else if order is :winch {
    identical(after.sewer, before.sewer)
  } else if order is not :begin(_) {
    is_only_chalked(before.muck(), after.muck())
      and identical(after.sewer.winch, before.sewer.winch)
  }
}

// It leaves the tool in hand and the crew at work, and its chunk hasn't got away.
spec fn winch_leaves_the_rest(before: Game, order: Order, after: Game) -> Bool {
  if order is :winch {
    after.tool == before.tool
      and identical(after.crew, before.crew)
      and after.sewer.chunks.escaped == before.sewer.chunks.escaped
  }
}

// In a step the winch only winds back, so the crew never uses it.
spec fn winch_only_winds_back(before: Game, after: Game) -> Bool {
  before.is_waiting()
    or after.sewer.winch.steps_left == max(before.sewer.winch.steps_left - 1, 0)
    or after.has_just_begun(before.sewer.street.next())
}
