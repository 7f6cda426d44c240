import ./game { Game }

pub fn words_for(report: Report) -> Text { advice(report)?.text else panic("there's no advice") }

test "the clock counts days and tens of minutes" {
  expect clock(Day { hours: 10 }) == "Day 1, 10:00"
  expect clock(Day { hours: 49.6 }) == "Day 3, 01:30"
}

test "the summary gives the time, the chunks and the flooding" {
  expect summary(Outcome { seconds: 125.5, flooded_seconds: 0, chunks: 1 })
    == "It took 2:05, and 1 chunk got away. The street stayed dry."
  expect summary(Outcome { seconds: 59, flooded_seconds: 6.2, chunks: 14 })
    == "It took 0:59, and 14 chunks got away. The street was flooded for 7 seconds."
}

test "the most urgent advice comes first" {
  calm = Game(:dripping_lane, 1).report()
  expect words_for(calm) == calm.tool.hint
  expect words_for(Report { ..calm, day: Day { hours: 23 } }).starts_with("A storm is coming")
  expect words_for(Report { ..calm, day: Day { hours: 28 } }).starts_with("Storm water")
  expect words_for(Report { ..calm, is_gate_shut: true, flush_saved: 1 }).ends_with("Flush!")
  expect words_for(Report { ..calm, loose: [:blocked] }).contains("Clear its way")
  expect words_for(Report { ..calm, loose: [:blocked], is_flooding: true })
    .starts_with("The street is")
  expect words_for(Report { ..calm, loose: [:too_big] }).starts_with("That red chunk")
  expect words_for(Report { ..calm, loose: [:too_big], is_flooding: true })
    .starts_with("The street is")
}

test "the advice is urgent just when it's of a flood, or of a chunk that's too big" (
  report: Report,
) {
  news = advice(report) else return
  expect news.is_urgent
    == (news.text.starts_with("The street is flooding") or news.text.starts_with("That red chunk"))
}

test "planning hides no news of a flood, and asks for no flush" {
  planning = Report { ..Game(:dripping_lane, 1).report(), is_planning: true }
  expect words_for(Report { ..planning, is_gate_shut: true, flush_saved: 1 })
    .starts_with("Chalk your")
  expect words_for(Report { ..planning, is_flooding: true }).starts_with("The street is flooding")
}

test "the forecast counts each kind of chunk, or says that there would be none" {
  expect forecast_text(Outlook { chunks: [], fat_left: 97 })
    == "Once cut: nothing would come free. 97% would be left."
  chunks: List<Prospect> = [:too_big, :gets_away, :too_big]
  expect forecast_text(Outlook { chunks, fat_left: 81 })
    == "Once cut: 1 can get away, 0 blocked, 2 too big. At best, 81% would be left."
}

test "the forecast says \"At best\" just when its figure counts on a chunk's getting away" (
  outlook: Outlook,
) {
  opening = if outlook.chunks.any(chunk => chunk is :gets_away) { ". At best, " } else { ". " }
  expect forecast_text(outlook).ends_with("{opening}{outlook.fat_left}% would be left.")
}

test "only a flood comes before the reason that the winch lifted nothing" {
  snagged = Report { ..Game(:dripping_lane, 1).report(), snag: Snag.no_way_up }
  expect words_for(Report { ..snagged, loose: [:too_big, :blocked] }).contains("the manhole")
  expect words_for(Report { ..snagged, snag: Snag.too_heavy })
    == "What was loose was too heavy. The winch lifts 30 cells at most."
  expect words_for(Report { ..snagged, is_flooding: true }).starts_with("The street is flooding")
}

test "in a street that's clear, the only advice is of a flood, or why the winch lifted nothing" {
  calm = Game(:dripping_lane, 1).report()
  clear = Report { ..calm, outcome: Outcome { seconds: 50, flooded_seconds: 0, chunks: 9 } }
  snagged = Report { ..clear, snag: Snag.nothing_loose }
  expect advice(calm) is not none and advice(snagged) is not none
  expect advice(clear) is none and advice(Report { ..clear, loose: [:too_big] }) is none
  for flooded in [Report { ..clear, is_flooding: true }, Report { ..snagged, is_flooding: true }] {
    expect words_for(flooded).starts_with("The street is flooding!")
  }
}
