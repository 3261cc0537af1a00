test "the clock counts down only between a start and a stop" {
  var clock = GameClock(1200)
  expect clock.shows(50_000) == 1200
  clock.start(50_000)
  expect clock.shows(50_999) == 1200 and clock.shows(51_000) == 1199
  expect clock.until_next_second(50_000) == 1s and clock.until_next_second(50_999) == 1ms
  clock.stop(80_000)
  expect clock.shows(999_000) == 1170
}

test "parts of a second add up across stoppages" {
  var clock = GameClock(60)
  for start in [1000, 5000, 9000, 13_000] {
    clock.start(start)
    clock.stop(start + 500)
  }

  expect clock.shows(20_000) == 58
}

test "the clock stops at 0:00, and stays stopped when time is put back on" {
  var clock = GameClock(10)
  clock.start(0)
  expect clock.is_running(9999) and not clock.is_running(10_000)
  clock.set(3, 60_000)
  expect clock.shows(90_000) == 3
}

test "setting the device's time back doesn't add time to the period" {
  var clock = GameClock(10)
  clock.start(3_600_000)
  expect clock.shows(0) == 10
}

test "times are read as people type them" {
  expect parse(each("12:34", " 12.34 ", "1234")) == 754
  expect parse_length("2") == 120
  expect parse(each("0:45", ":45", "045")) == 45
  expect parse(each("", ":", "1:5", "1:60", "175", "-1:00", "61:00", "1:2:3", "soon")) is none
}

test "one or two digits alone are a clock time only if they're zero" {
  number = each(0..=99)
  expect parse("{number}") == parse(number.zero_pad(2))
  expect parse("{number}") == if number == 0 { some(0) } else { none }
}

test "a time reads back as it's shown" (seconds: Seconds) {
  expect parse(format(seconds)) == seconds
}

test "taking a second off a running clock takes off a whole one" {
  var clock = GameClock(60)
  clock.start(0)
  clock.set(59, 900)
  expect clock.shows(1000) == 58
}
