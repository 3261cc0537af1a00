// Numbers in a scoreboard's seven-segment lamps.

const digit_width = 62
const colon_width = 24

table Segment | points: Literal {
  top         | "8,5 13,0 39,0 44,5 39,10 13,10"
  upper_left  | "6,7 11,12 11,40 6,45 1,40 1,12"
  upper_right | "46,7 51,12 51,40 46,45 41,40 41,12"
  middle      | "8,47 13,42 39,42 44,47 39,52 13,52"
  lower_left  | "6,49 11,54 11,82 6,87 1,82 1,54"
  lower_right | "46,49 51,54 51,82 46,87 41,82 41,54"
  bottom      | "8,89 13,84 39,84 44,89 39,94 13,94"
}

table digits_that_light(segment: Segment) -> Str {
  :top         => "02356789"
  :upper_left  => "045689"
  :upper_right => "01234789"
  :middle      => "2345689"
  :lower_left  => "0268"
  :lower_right => "013456789"
  :bottom      => "0235689"
}

fn width_of(symbols: [u8]) -> Int {
  symbols.sum(symbol => if symbol == ':' { colon_width } else { digit_width })
}

// The text is padded with dark lamps to fill `places`, so that it doesn't shift as it counts.
pub view Digits(text: Str, places: Size = 1) {
  live padded = text.pad_start(places)

  <span class="digits">
    <span class="sr-only">{text}</span>
    <svg viewBox="-5 0 {width_of(@padded)} 94" aria-hidden="true">
      for index, symbol in @padded.bytes key index {
        <g transform="translate({width_of(@padded.bytes[..index])})">
          if symbol == ':' {
            <circle class="lit" cx="7" cy="29" r="5.5"/>
            <circle class="lit" cx="7" cy="65" r="5.5"/>
          } else {
            for segment in Segment.all {
              <polygon
                points={segment.points}
                class.lit={digits_that_light(segment).bytes.has(symbol)}
              />
            }
          }
        </g>
      }
    </svg>
  </span>
}
