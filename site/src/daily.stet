// Each day's puzzles. A route is found first, and the bag is then packed to pay for it.
import random { Rng }
import time { Date }
import ./bag { bill_for, minus }
import ./distance { distance }
import ./edits { shortest_scripts }
import ./trip { LeapCount, Puzzle, Trip, replay }
import ./words

pub table Course | title: Str | leap_count: LeapCount | home_size: Int {
  hop            | "Hop"      | 4                     | 4
  vault          | "Vault"    | 5                     | 5
  moonshot       | "Moonshot" | 6                     | 5
}

// A puzzle, with a route that shows that it can be done.
pub type Daily { pub readonly puzzle: Puzzle, pub readonly route: List<Text> }
  claim replay(@puzzle, @route).is_complete()
  // The route has no words left over, so hints can be read straight from it.
  claim any whole: Trip {
    whole.puzzle == @puzzle and whole.is_complete() and whole.route() == @route
  }

// A bag gets a few of these that it lacks, which open up other routes.
const useful_letters = "aeioubcdghlmnprst"
const spare_count = 4

// Without these, a bag can spell very little.
const staples = "aes"

// A word needs this many everyday neighbors to be a home, so that the first leap is a choice.
const least_first_leaps = 3

const most_tries = 200

// Stands in if every try fails, which the tests have never seen.
const reserve: Daily = checked(Puzzle { home: "cat", leap_count: 3, bag: "acdgot".bytes }, [
  "cot", "dog", "cat",
]) else panic("the reserve puzzle can't be done")

// The same date and course give everyone the same puzzle.
pub fn daily(date: Date, course: Course) -> Daily {
  var rng = random.stream(date.day_number(), Int(course))
  for _ in 0..most_tries {
    if try_to_make(course, edit rng) is some(made) { return made }
  }

  reserve
}

// How many letters the daily route takes from the bag.
pub fn Daily.par(self) -> Int {
  // Par can always be matched, since it's what the leaps of one whole trip cost.
  spec whole = replay(@puzzle, @route)
  claim whole.is_complete() and result == whole.leaps.sum(leap => bill_for(leap.script).size)

  replay(@puzzle, @route).letters_spent()
}

// Whether the trip has kept to the route that set par.
pub fn Daily.is_followed_by(self, trip: Trip) -> Bool {
  claim result == (trip.puzzle == @puzzle and trip.route().is_prefix_of(@route))

  trip.puzzle == @puzzle and @route.starts_with(trip.route())
}

fn checked(puzzle: Puzzle, route: [Text]) -> Daily? {
  if route.size != puzzle.leap_count { return none }
  if replay(puzzle, route).is_complete() { Daily { puzzle, route } } else { none }
}

fn try_to_make(course: Course, edit rng: Rng) -> Daily? {
  home = try rng.choice(words.everyday.filter(word => word.size == course.home_size))
  if words_at(1, home).size < least_first_leaps { return none }
  route = try wander(home, course.leap_count, edit rng)
  var bag = letters_for(home, route)
  bag.append(rng.sample(minus(useful_letters, bag), spare_count))
  bag.append(minus(staples, bag))
  made = try checked(Puzzle { home, leap_count: course.leap_count, bag: bag.sorted() }, route)
  thriftier(made)
}

// A random route seldom saves a letter, so its par would be no challenge. This tries other everyday
// words at each stop in turn.
fn thriftier(made: Daily) -> Daily {
  var best = copy made
  for stop in reverse 0..made.route.size - 1 {
    previous = if stop == 0 { made.puzzle.home } else { best.route[stop - 1] }
    for word in words_at(stop + 1, previous) {
      if distance(word, best.route[stop + 1]) != stop + 2 { continue }
      var route = copy best.route
      route[stop] = word
      if checked(made.puzzle, route) is some(other) and other.par() < best.par() { best = other }
    }
  }

  best
}

// Picks everyday words at ever greater distances, so that the last is the right distance from home.
fn wander(home: Str, leap_count: Int, edit rng: Rng) -> List<Text>? {
  var route = List<Text>(), here: Text = home
  for height in 1..leap_count {
    var choices = words_at(height, here).filter(word => word != home and not route.has(word))
    if height == leap_count - 1 { choices.retain(word => distance(word, home) == leap_count) }
    here = try rng.choice(choices)
    route.push(here)
  }

  route.push(home)
  route
}

fn words_at(height: Int, from: Str) -> List<Text> {
  words.everyday.filter(word => distance(from, word) == height)
}

fn letters_for(home: Str, route: [Text]) -> List<u8> {
  var letters = List<u8>()
  for i, word in route {
    bills = shortest_scripts(if i == 0 { home } else { route[i - 1] }, word)
      .map(script => bill_for(script))
    letters.append(bills.min_by(bill => bill.size) else panic("there's always a shortest script"))
  }

  letters
}
