import time { Date }
import ./daily { Course }
import ./helpers { daily_on, wandered }

// Every way to finish with these words, found by trying each of them at each turn.
fn all_ways(trip: Trip, vocabulary: [Text]) -> List<Trip> {
  if trip.is_complete() { return [trip] }
  choices = if trip.is_last_leap() { [trip.puzzle.home] } else { vocabulary }
  choices.filter_map(word => trip.after(word)).flat_map(further => all_ways(further, vocabulary))
}

// What's really in reach, and whether everyday words are enough for it.
fn plain_prospect(daily: Daily, trip: Trip) -> Text {
  (ways, everyday_ways) = (all_ways(trip, words.all), all_ways(trip, words.everyday))
  if everyday_ways.any(way => way.letters_spent() <= daily.par()) { return "par everyday" }
  if ways.any(way => way.letters_spent() <= daily.par()) { return "par less_common" }
  if not everyday_ways.is_empty() { return "home everyday" }
  if not ways.is_empty() { "home less_common" } else { "dead end" }
}

fn summary(seen: Prospect) -> Text {
  match seen {
    :par(_, rarity) => "par {rarity.name}"
    :home(_, rarity, true) => "home {rarity.name}"
    :dead_end => "dead end"
    else => "gave up"
  }
}

test "near the end it agrees with trying every word, however little patience it has" {
  set_time_limit(2m)
  var kinds = Set<Text>()
  for course in Course.all {
    for day in 1..=12 {
      made = daily_on(day, course)
      for leaps in course.leap_count - 2..course.leap_count {
        trip = wandered(made.puzzle, leaps, day)
        if trip.leaps.size < leaps { continue }
        expected = plain_prospect(made, trip)
        expect summary(prospect(made, trip, looks: 0)) == expected
        kinds.add(expected)
      }
    }
  }

  expect kinds.size == 5
}

test "the route that set par has par in reach by everyday words, with no search" {
  made = daily_on(each(1..=10), each(Course.hop, Course.vault, Course.moonshot))
  for leaps in 0..=made.route.size {
    trip = replay(made.puzzle, made.route[..leaps])
    expect summary(prospect(made, trip, looks: 0)) == "par everyday"
  }
}

test "the hardest first leap of 2027 is settled, so its hint uses everyday words if they'll do" {
  set_time_limit(2m)
  made = daily.daily(Date.of(2027, 2, 21) else panic("February has that day"), :moonshot)
  trip = replay(made.puzzle, ["sweeps"])
  expect trip.leaps.size == 1 and not prospect(made, trip).gave_up()
}

test "a search that gives up never contradicts a patient one" {
  set_time_limit(2m)
  var gave_up = 0
  for day in 1..=12 {
    made = daily_on(day, :vault)
    trip = wandered(made.puzzle, 2, day)
    patient = prospect(made, trip)
    for looks in [0, 1000, 20_000, 200_000] {
      hasty = prospect(made, trip, looks)
      if hasty.gave_up() { gave_up += 1 } else { expect hasty == patient }
      expect patient.is_par_lost() or not hasty.is_par_lost()
      expect patient is :par(_, _) or hasty is not :par(_, _)
    }
  }

  expect gave_up > 0
}

test "taking the next word of each way to par finishes within par, on everyday words if it began so" {
  set_time_limit(2m)
  (course, looks) = (each(Course.hop, Course.vault, Course.moonshot), each(20_000, patience))
  var finished = 0
  for day in 1..=12 {
    made = daily_on(day, course)
    var trip = wandered(made.puzzle, 1 + day % 2, day)
    :par(_, rarity) = prospect(made, trip, looks) else continue
    while not trip.is_complete() {
      :par(whole, _) = prospect(made, trip, looks) else panic("par has slipped out of reach")
      word = whole.leaps[trip.leaps.size].to
      expect rarity != :everyday or words.everyday.has(word)
      trip.leap(word)
    }

    expect trip.letters_spent() <= made.par()
    finished += 1
  }

  expect finished > 3
}
