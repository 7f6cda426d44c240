test "noon is light, and midnight is dark" {
  expect Day { hours: 12 }.daylight() == 1 and Day { hours: 48 }.daylight() == 0
}

test "a storm comes when it's due, and then blows over" {
  expect Day { hours: 23 }.hours_to_storm() == 3 and Day { hours: 23 }.rain() == 0
  expect Day { hours: 28 }.rain() == 1 and Day { hours: 31 }.rain() == 0
  expect Day { hours: 59 }.rain() == 1
}

test "the kebab shop's rush runs past midnight" {
  expect Day { hours: 24.5 }.bustle(:kebab_shop) == 1
    and Day { hours: 24.5 }.bustle(:chip_shop) == 0
}
