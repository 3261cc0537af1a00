// Draws one row of lamps for each of the ten digits.
fn row(left: Segment?, centre: Segment, right: Segment?) -> Text {
  var drawn = ""
  for digit in "0123456789".bytes {
    for (lamp, mark) in [(left, "|"), (some(centre), "_"), (right, "|")] {
      is_lit = lamp is some(segment) and digits_that_light(segment).bytes.has(digit)
      drawn.add(if is_lit { mark } else { " " })
    }
  }

  drawn
}

test "the lamps make the digits from 0 to 9" {
  rows = [
    row(none, :top, none), row(:upper_left, :middle, :upper_right),
    row(:lower_left, :bottom, :lower_right),
  ]
  expect rows == [
    " _     _  _     _  _  _  _  _ ",
    "| |  | _| _||_||_ |_   ||_||_|",
    "|_|  ||_  _|  | _||_|  ||_| _|",
  ]
}
