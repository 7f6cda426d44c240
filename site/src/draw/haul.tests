import ../game { Game }
import ../play/player { carry_out, planned, sliced_nose }
import ../sewer/layout { cell_under }

// The winch has just lifted a chunk of 12 cells, which is as wide as the manhole.
fn just_lifted() -> Game {
  var game = carry_out(planned(sliced_nose))
  expect sightings(game.sewer.winch).is_empty()
  game.obey(:winch)
  game
}

test "a lifted chunk rises up the manhole, keeps its shape, and is last seen in the skip" {
  sewer = just_lifted().sewer
  var winch = copy sewer.winch, last = sightings(winch)
  expect last.size == 12 and last.all(seen => manhole.clearance(seen.at) >= 0.5)
  while not winch.is_ready() {
    winch.step()
    now = sightings(winch)
    for seen in now {
      expect sewer.sewage.muck.berg.plan[cell_under(seen.at)] == :waterway
      expect (
        seen.at - now[0].at - middle_of(seen.piece.cell) + middle_of(now[0].piece.cell)
      ).length() < 0.001
    }

    for gone in last.filter(seen => not now.any(other => other.piece == seen.piece)) {
      expect (gone.at.x - skip_at.x).abs() < 2 and (gone.at.y - skip_at.y).abs() < 1
    }

    expect now.size <= last.size and (winch.seconds_left() > 7 or now.is_empty())
    last = now
  }
}
