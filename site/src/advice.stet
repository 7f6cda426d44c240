// The words that tell the player how things stand.
import ./game { Outlook, Report }
import ./goal { Outcome }
import ./sewer/day { Day }
import ./sewer/escape { Prospect }
import ./sewer/gauges { full_cistern }
import ./sewer/layout { manhole_width }
import ./sewer/winch { Snag, most_cells }

// The player is told of a storm this long before it comes.
const storm_warning_hours: F32 = 4

const flood_warning = "The street is flooding! Cut a way through for the water."
const too_big_warning = "That red chunk is too big to get away. Cut it up before it sets."

// These stay for a few seconds whatever happens, so they say how things were.
table excuse_for(snag: Snag) -> Text {
  :nothing_loose => "The winch found nothing loose to lift."
  :too_heavy     => "What was loose was too heavy. The winch lifts {most_cells} cells at most."
  :no_way_up     => "No chunk that was light enough had room to get to the manhole and up it. It's {manhole_width} cells wide."
}

// Urgent advice is shown on red.
pub data Advice { text: Text, is_urgent: Bool = false }

// The one thing that the player most needs to know.
pub fn advice(report: Report) -> Advice? {
  claim (result?.text == flood_warning) == report.is_flooding
  claim if report.is_flooding { result?.is_urgent == true }

  if report.is_flooding { return Advice { text: flood_warning, is_urgent: true } }
  if report.snag is some(snag) { return Advice { text: excuse_for(snag) } }

  // Once the street is clear, those two are the only news.
  if report.outcome is not none { return none }
  if report.loose.has(:too_big) { return Advice { text: too_big_warning, is_urgent: true } }
  Advice { text: tip_for(report) }
}

// What's most worth saying when nothing is urgent.
fn tip_for(report: Report) -> Str {
  if report.loose.has(:blocked) {
    return "That barred chunk is blocked by stuck fat. Clear its way before it sets."
  }

  if report.is_planning {
    return "Chalk your cuts, and press Plan again to start work."
  }

  if report.is_gate_shut and report.flush_saved > full_cistern {
    return "The cistern is full. Flush!"
  }

  if report.day.rain() > 0 { return "Storm water is pouring in." }
  if report.day.hours_to_storm() < storm_warning_hours {
    return "A storm is coming. Make room for it."
  }

  if report.has_crew {
    "The crew is at work. Touch the sewer to take over."
  } else {
    report.tool.hint
  }
}

pub fn forecast_text(outlook: Outlook) -> Text {
  counts = Prospect.all.map(kind => "{outlook.chunks.count(chunk => chunk == kind)} {kind.label}")
  freed = if outlook.chunks.is_empty() { "nothing would come free" } else { counts.join(", ") }
  caveat = if outlook.chunks.has(:gets_away) { "At best, " } else { "" }
  "Once cut: {freed}. {caveat}{outlook.fat_left}% would be left."
}

pub fn clock(day: Day) -> Text {
  minutes = (day.hours * 60).to_int_clamped()
  "Day {minutes / 1440 + 1}, {(minutes / 60 % 24).zero_pad(2)}:{(minutes % 60 / 10 * 10).zero_pad(2)}"
}

pub fn summary(outcome: Outcome) -> Text {
  flooded = outcome.flooded_seconds.ceil().to_int_clamped()
  street = if flooded == 0 {
    "The street stayed dry."
  } else {
    "The street was flooded for {flooded.with_noun("second", "seconds")}."
  }

  seconds = outcome.seconds.to_int_clamped()
  "It took {seconds / 60}:{(seconds % 60).zero_pad(2)}, and {outcome.chunks.with_noun("chunk", "chunks")} got away. {street}"
}
