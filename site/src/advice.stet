// The words that tell the player how things stand.
import ./game { Outlook, Report }
import ./goal { Outcome }
import ./sewer/day { Day }
import ./sewer/escape { Prospect }
import ./sewer/winch { Snag }

const forecast_hours: F32 = 4

const flood_warning = "The street is flooding! Cut a way through for the water."

// These stay for a few seconds whatever happens, so they say how things were.
table excuse_for(snag: Snag) -> Str {
  :nothing_loose => "The winch found nothing loose to lift."
  :too_heavy     => "What was loose was too heavy. The winch lifts 30 cells at most."
  :no_way_up     => "No chunk that was light enough had room to get to the manhole and up it. It's 4 cells wide."
}

// Once the street is clear, the only news is of a flood or of the winch.
pub fn has_advice(report: Report) -> Bool {
  claim if report.is_flooding { result }

  report.outcome is none or report.is_flooding or report.snag is not none
}

// The one thing that the player most needs to know.
pub fn advice(report: Report) -> Str {
  claim (result == flood_warning) == report.is_flooding

  if report.is_flooding { return flood_warning }
  if report.snag is some(snag) { return excuse_for(snag) }
  if report.loose.has(:too_big) {
    return "That red chunk is too big to get away. Cut it up before it sets."
  }

  if report.loose.has(:blocked) {
    return "That barred chunk is blocked by stuck fat. Clear its way before it sets."
  }

  if report.is_planning {
    return "Chalk your cuts, and press Plan again to start work."
  }

  if report.is_gate_shut and report.flush_saved > 0.95 { return "The cistern is full. Flush!" }
  if report.day.rain() > 0 { return "Storm water is pouring in." }
  if report.day.hours_to_storm() < forecast_hours { return "A storm is coming. Make room for it." }
  if report.has_crew {
    "The crew is at work. Touch the sewer to take over."
  } else {
    report.tool.hint
  }
}

pub fn forecast_text(outlook: Outlook) -> Text {
  counts = Prospect.all.map(kind => "{outlook.chunks.count(chunk => chunk == kind)} {kind.label}")
  freed = if outlook.chunks.is_empty() { "nothing would come free" } else { counts.join(", ") }
  caveat = if outlook.chunks.has(:gets_away) { "At best, " } else { "" }
  "Once cut: {freed}. {caveat}{outlook.fat_left}% would be left."
}

pub fn clock(day: Day) -> Text {
  minutes = (day.hours * 60).to_int_clamped()
  "Day {minutes / 1440 + 1}, {(minutes / 60 % 24).zero_pad(2)}:{(minutes % 60 / 10 * 10).zero_pad(2)}"
}

pub fn summary(outcome: Outcome) -> Text {
  flooded = outcome.flooded_seconds.ceil().to_int_clamped()
  street = if flooded == 0 {
    "The street stayed dry."
  } else {
    "The street was flooded for {flooded.with_noun("second", "seconds")}."
  }

  seconds = outcome.seconds.to_int_clamped()
  "It took {seconds / 60}:{(seconds % 60).zero_pad(2)}, and {outcome.chunks.with_noun("chunk", "chunks")} got away. {street}"
}
