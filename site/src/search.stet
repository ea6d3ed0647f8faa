// Looks for a way home from the middle of a trip.
import ./distance { distance }
import ./stops { Stops }
import ./trip { Trip, same_word_same_leap, ways_home_start_fairly, words_decide_the_trip }
import ./words

// Whether everyday words are enough. It's `unsure` if the search among them gave up.
pub type Rarity = everyday | less_common | unsure

pub type Way = found(whole: Trip, rarity: Rarity) | out_of_reach | unknown

// Whether this tells the truth about finishing the trip with no more than `limit` letters spent.
pub spec fn Way.is_true(self, trip: Trip, limit: Int) -> Bool {
  match self {
    :found(whole, rarity) => trip.ends_within(whole, limit) and rarity.is_true(trip, whole, limit)
    :out_of_reach => every whole: Trip { not trip.ends_within(whole, limit) }
    :unknown => true
  }
}

spec fn Rarity.is_true(self, trip: Trip, whole: Trip, limit: Int) -> Bool {
  match self {
    :everyday => trip.keeps_to(whole, words.everyday)
    :less_common => has_no_way(trip, words.everyday, limit)
    :unsure => true
  }
}

spec fn has_no_way(trip: Trip, vocabulary: [Text], limit: Int) -> Bool {
  every whole: Trip {
    not (trip.ends_within(whole, limit) and trip.keeps_to(whole, vocabulary))
  }
}

pub fn Way.gave_up(self) -> Bool { self is :unknown | :found(_, :unsure) }

// A search gives up after this many looks at a word, which take about half a second. It counts them
// and doesn't watch the clock, so that a position gets the same answer on any device.
pub const patience = 4_000_000
const looks_per_leap = 100

// Hints should use everyday words if they can. This is enough to settle that after any first leap
// of 2027.
const everyday_patience_factor = 3

type OutOfPatience {}

// Finds a way to finish with no more than `limit` letters spent, with everyday words if they'll do.
pub fn way_within(trip: Trip, limit: Int, looks: Int) -> Way {
  claim result.is_true(trip, limit)
  claim if trip.words_to_choose() <= 1 { not result.gave_up() }

  var rarity = Rarity.less_common
  plain = search(
    trip,
    words.everyday,
    limit,
    everyday_patience_factor * looks,
  ) catch OutOfPatience {} {
    rarity = :unsure
    none
  }

  if plain is some(whole) { return :found(whole, :everyday) }
  finished = search(trip, words.all, limit, looks) catch OutOfPatience {} { return :unknown }
  if finished is some(whole) { :found(whole, rarity) } else { :out_of_reach }
}

fn search(trip: Trip, vocabulary: [Text], limit: Int, looks: Int) -> Trip? {
  claim if trip.words_to_choose() <= 1 { succeeds }
  claim if succeeds and result is none { has_no_way(trip, vocabulary, limit) }
  claim if succeeds and result is some(whole) {
    trip.ends_within(whole, limit) and trip.keeps_to(whole, vocabulary)
  }

  var looks_left = looks
  finish(trip, Stops(trip, vocabulary), limit, edit looks_left)
}

// Every leap is made by the trip's own rules, so a trip that's returned is one that can be played.
fn finish(trip: Trip, stops: Stops, limit: Int, edit looks_left: Int) -> Trip? {
  claim if trip.words_to_choose() <= 1 { succeeds }
  claim if succeeds and result is some(whole) {
    trip.ends_within(whole, limit)
      and every at in trip.leaps.size..whole.leaps.size - 1 { stops.has_word(whole.leaps[at].to) }
  }

  claim if succeeds and result is none {
    every whole: Trip {
      not (stops.allow(trip, whole) and whole.letters_spent() <= limit)
    }
  }

  proof ways_home_start_fairly(trip)
  if trip.words_to_choose() == 0 {
    whole = if trip.is_complete() { trip } else { try trip.after(trip.puzzle.home) }
    prove every other: Trip {
      if trip.could_end_as(other) { other == whole }
    } by {
      words_decide_the_trip(whole, other)
    }

    return if whole.letters_spent() <= limit { whole } else { none }
  }

  left = stops.narrowed(trip, limit)
  (here, is_last_word) = (concat([trip.word()]), trip.words_to_choose() == 1)
  choices = if is_last_word { left.last } else { left.midway }
  for tried, stop in choices {
    invariant every whole: Trip {
      if left.allow(trip, whole) and whole.letters_spent() <= limit {
        every earlier in choices[..tried] { earlier.word != whole.leaps[trip.leaps.size].to }
      }
    }

    if looks_left < 0 and not is_last_word { fail OutOfPatience {} }
    looks_left -= 1
    if distance(here, stop.letters) != trip.next_height() { continue }
    looks_left -= looks_per_leap
    further = trip.after(stop.word) else continue
    proof same_word_same_leap(trip, further)
    if finish(further, left, limit, edit looks_left) is some(whole) { return whole }
  }

  none
}
