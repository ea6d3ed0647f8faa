// Looks for a way home from the middle of a trip, for hints.
import ./bag { can_pay, minus }
import ./daily { Daily }
import ./distance { distance }
import ./trip { Trip, letters_only_dwindle, ways_home_start_fairly, words_decide_the_trip }
import ./words

part proofs/search

pub type Way = found(List<Text>) | dead_end | unknown

// A search that has looked at this many words gives up, so that the page isn't held up for long.
const patience = 750_000

type OutOfPatience {}

// Returns the words that would finish the trip, which are everyday ones if that's possible.
pub fn way_home(daily: Daily, trip: Trip) -> Way {
  claim if result is :found(rest) { trip.is_finished_by(rest) }
  claim if result is :dead_end { trip.is_stranded() }

  // A search may give up, but not on a player who has kept to the day's own route.
  claim if trip.puzzle == daily.puzzle and trip.route().is_prefix_of(daily.route) {
    result is :found(_)
  }

  done = trip.leaps.size
  if trip.puzzle == daily.puzzle and daily.route.starts_with(trip.route()) {
    proof follows_the_daily_route(daily, trip)
    return :found(daily.route[done..])
  }

  if search(trip, words.everyday, patience / 3) is :found(route) { return :found(route) }
  search(trip, words.all, patience)
}

// The letters of home that are no longer in the bag or underfoot. No leap can bring one back.
pub fn lost_letters(trip: Trip) -> List<u8> {
  claim every letter: u8 {
    in_reach = trip.bag.count_of(letter) + trip.word().bytes.count_of(letter)
    result.count_of(letter) == max(trip.puzzle.home.bytes.count_of(letter) - in_reach, 0)
  }

  claim if not result.is_empty() { trip.is_stranded() }

  proof home_is_in_reach(trip)
  minus(trip.puzzle.home, letters_in_reach(trip))
}

fn letters_in_reach(trip: Trip) -> List<u8> {
  claim result == trip.bag + trip.word().bytes

  concat([trip.bag, trip.word()])
}

fn search(trip: Trip, vocabulary: [Text], limit: Int) -> Way {
  claim if result is :found(rest) { trip.is_finished_by(rest) }
  claim if result is :dead_end {
    every whole: Trip { not ends_within(trip, whole, vocabulary) }
  }

  var looks_left = limit
  finished = finish(trip, vocabulary, edit looks_left) catch OutOfPatience {} { return :unknown }
  if finished is some(whole) { :found(whole.route()[trip.leaps.size..]) } else { :dead_end }
}

// Whether the trip could end as `whole`, which takes only these words until its leap home.
spec fn ends_within(trip: Trip, whole: Trip, vocabulary: [Text]) -> Bool {
  trip.could_end_as(whole)
    and every at in trip.leaps.size..whole.leaps.size - 1 { vocabulary.has(whole.leaps[at].to) }
}

spec fn next_word(trip: Trip, whole: Trip) -> Text {
  require trip.leaps.size < whole.leaps.size

  whole.leaps[trip.leaps.size].to
}

// Every leap is made by the trip's own rules, so a trip that's returned is one that can be played.
fn finish(trip: Trip, vocabulary: [Text], edit looks_left: Int) -> Trip? {
  claim if succeeds and result is some(whole) { trip.could_end_as(whole) }
  claim if succeeds and result is none {
    every whole: Trip { not ends_within(trip, whole, vocabulary) }
  }

  if trip.is_complete() { return trip }
  if not lost_letters(trip).is_empty() { return none }
  proof ways_home_start_fairly(trip)
  if trip.is_last_leap() { return trip.after(trip.puzzle.home) }

  looks_left -= vocabulary.size
  if looks_left < 0 { fail OutOfPatience {} }

  // The letters in reach only ever dwindle, so later leaps need only look at these words.
  letters = letters_in_reach(trip)
  in_reach = vocabulary.filter(word => can_pay(letters, word))
  proof ways_home_stay_in_reach(trip, vocabulary, in_reach)
  for tried, word in in_reach {
    invariant every whole: Trip {
      not (ends_within(trip, whole, in_reach) and in_reach[..tried].has(next_word(trip, whole)))
    }

    if not is_worth_trying(trip, word) { continue }
    further = trip.after(word) else continue
    if finish(further, in_reach, edit looks_left) is some(whole) { return whole }
  }

  none
}

// These tests are much quicker than a leap, and rule out most words.
fn is_worth_trying(trip: Trip, word: Str) -> Bool {
  proved require trip.next_height() < trip.puzzle.leap_count
  claim every whole: Trip {
    if trip.could_end_as(whole) and next_word(trip, whole) == word { result }
  }

  (height, last_height) = (trip.next_height(), trip.puzzle.leap_count)
  distance(trip.word(), word) == height
    and (height + 1 < last_height or distance(word, trip.puzzle.home) == last_height)
}
