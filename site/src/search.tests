import ./bag { can_pay }
import ./daily { Course }
import ./helpers { daily_on, wandered }
import ./trip { replay }

// Tries every word at every turn, with none of the real search's shortcuts.
fn can_finish(trip: Trip, vocabulary: [Text]) -> Bool {
  trip.is_complete()
    or vocabulary.any(word => trip.after(word) is some(further) and can_finish(further, vocabulary))
}

test "a way home can be played, and the search doesn't give up on a real puzzle" {
  set_time_limit(2m)
  course = each(Course.hop, Course.vault, Course.moonshot)
  leaps = each(0..course.leap_count)
  for day in 1..=6 {
    made = daily_on(day, course)
    trip = wandered(made.puzzle, leaps, day)
    way = way_within(trip, made.puzzle.bag.size, patience)
    expect way is not :unknown
    if way is :found(whole, _) {
      rest = whole.route()[trip.leaps.size..]
      expect replay(made.puzzle, trip.route() + rest).is_complete()
    }
  }
}

test "a dead end is one that a plain search can't get out of either" {
  set_time_limit(2m)
  var dead_ends = 0
  for day in 1..=28 {
    trip = wandered(daily_on(day, :hop).puzzle, 2, day)
    vocabulary = words.everyday.filter(word => word.size <= 4)
    is_dead_end = search(trip, vocabulary, trip.puzzle.bag.size, patience) is none
    expect is_dead_end == not can_finish(trip, vocabulary)
    if is_dead_end { dead_ends += 1 }
  }

  expect 0 < dead_ends < 28
}

// The proofs allow a search to give up. With one word left to choose, it has no excuse.
test "on every course, a hint for the last word agrees with trying the whole list" {
  set_time_limit(2m)
  course = each(Course.hop, Course.vault, Course.moonshot)
  var ways = 0, dead_ends = 0
  for day in 1..=12 {
    made = daily_on(day, course)
    near_the_end = course.leap_count - 2
    for trip in [
      wandered(made.puzzle, near_the_end, day),
      replay(made.puzzle, made.route[..near_the_end]),
    ] {
      if trip.leaps.size < near_the_end { continue }
      has_way = words.all.any(word => trip.after(word)?.after(made.puzzle.home) is not none)
      way = way_within(trip, made.puzzle.bag.size, patience)
      expect if has_way { way is :found(_, _) } else { way is :out_of_reach }
      if has_way { ways += 1 } else { dead_ends += 1 }
    }
  }

  expect ways > 12 and dead_ends > 0
}

test "a search that runs out of patience doesn't call it a dead end" {
  expect way_within(Trip(daily_on(1, :hop).puzzle), 99, 100) is :unknown
}

// The fewest letters that any way home spends, found with none of the real search's shortcuts.
fn least_spent(trip: Trip, vocabulary: [Text]) -> Int? {
  if trip.is_complete() { return trip.letters_spent() }
  choices = if trip.is_last_leap() { [trip.puzzle.home] } else { vocabulary }
  choices.filter_map(word => least_spent(try trip.after(word), vocabulary)).min()
}

test "a search finds a way that costs just its limit, and none if the limit is one less" {
  set_time_limit(2m)
  course = each(Course.hop, Course.vault, Course.moonshot)
  var ways = 0
  for day in 1..=12 {
    trip = wandered(daily_on(day, course).puzzle, course.leap_count - 3, day)
    vocabulary = words.everyday.filter(word => can_pay(trip.letters_in_reach(), word))
    least = least_spent(trip, vocabulary) else continue
    expect search(trip, vocabulary, least, patience)?.letters_spent() == least
    expect search(trip, vocabulary, least - 1, patience) is none
    ways += 1
  }

  expect ways > 3
}
