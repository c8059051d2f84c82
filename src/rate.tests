// Reads a word for each date: `-` for a blank, or else its `since` date and its height, with a
// question mark if it's unchecked. The dates are four years apart.
fn rate_of(text: Str) -> Rate? {
  heights = text.words().map(word => {
    (since, some(height)) = word.cut(':') else return none
    Height {
      since: Size(try since.to_int()),
      micrometers: try height.trim_suffix("?").to_int(),
      is_checked: not height.ends_with("?"),
    }
  })

  fit(List.filled_by(heights.size, date => DayNumber(1461 * date)), heights)
}

fn checked(first: Size, last: Size, date_count: Size, micrometers_a_year: Int) -> Rate {
  Rate { first, last, date_count, micrometers_a_year, is_checked: true }
}

test "a rate needs two dates that are joined" {
  expect rate_of(each("", "- - -", "0:0 -", "0:0 1:0")) is none
  expect rate_of("0:0 0:-40") == checked(0, 1, 2, -10)
}

test "blank dates are left out, and their time still passes" {
  expect rate_of("- 1:0 - - 1:-120 -") == checked(1, 4, 2, -10)
}

test "one unchecked height makes the rate unchecked" {
  expect rate_of("0:0 0:4? 0:8") == Rate { ..checked(0, 2, 3, 1), is_checked: false }
}

test "where the chain is broken, the rate rests on the part with the most dates" {
  expect rate_of("0:0 0:-400? 2:0 2:-40 2:-80") == checked(2, 4, 3, -10)
  expect rate_of("0:0 0:-40 0:-80 3:0 3:-400?") == checked(0, 2, 3, -10)
  expect rate_of("0:0 1:0 1:-40 1:-80 0:900") == checked(1, 3, 3, -10)
}

test "of parts with as many dates, the rate rests on the earliest" {
  expect rate_of("0:0 0:-40 2:0 2:-400") == checked(0, 1, 2, -10)
  expect rate_of("0:0 1:0 0:-80 1:-800") == checked(0, 2, 2, -10)
}
