fn date(text: Str) -> Date { Date.parse(text) else panic("that isn't a date") }

test "no day of a year needs the reserve puzzle, and every par takes some thrift" {
  set_time_limit(2m)
  course = each(Course.hop, Course.vault, Course.moonshot)
  for day in date("2027-01-01").through(date("2027-12-31")) {
    made = daily(day, course)
    expect made.puzzle.leap_count == course.leap_count and made.puzzle.home.size == course.home_size
    expect made.route.all(word => words.everyday.has(word))

    // A trip that paid for every edit would spend 1 + 2 + … letters.
    expect made.par() < min(made.puzzle.bag.size, course.leap_count * (course.leap_count + 1) / 2)
  }
}

test "dates long past and far ahead have puzzles too" {
  day = date(each("0001-01-01", "1969-12-31", "2028-02-29", "9999-12-31"))
  expect daily(day, :vault).puzzle.leap_count == 5
}

test "a month's puzzles are all different" {
  puzzles = date("2027-03-01").through(date("2027-03-31")).map(day => daily(day, :hop).puzzle)
  expect Set.of(puzzles).size == 31
}

// Saved trips are replayed on their day's puzzle, so a change here would cost people their trips.
test "a day's puzzle stays as it was published" {
  made = daily(date("2027-03-01"), :hop)
  expect made.puzzle == Puzzle { home: "rude", leap_count: 4, bag: "abcdegillmorsu".bytes }
  expect made.route == ["rule", "able", "beg", "rude"] and made.par() == 7
}
