const schedule = Schedule { begun: [900], league: League {} }

test "times carry across periods of different lengths" {
  expect schedule.elapsed(Reading { period: 2, left: 1170 }) == 930
  expect schedule.ending_at(930).text() == "2nd 19:30"
  expect schedule.ending_at(3310).text() == "OT 4:50"
  expect schedule.ending_at(3601).text() == "OT2 4:59"
}

test "the moment between two periods ends one and starts the other" {
  expect schedule.ending_at(900).text() == "1st 0:00"
  expect schedule.starting_at(900).text() == "2nd 20:00"
  expect schedule.starting_at(0).text() == "1st 15:00"
}

test "a time of play reads back from the scoreboard" (elapsed: u16) {
  expect schedule.elapsed(schedule.ending_at(elapsed)) == elapsed
  expect schedule.elapsed(schedule.starting_at(elapsed)) == elapsed
}
