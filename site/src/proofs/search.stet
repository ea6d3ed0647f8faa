// Why the search's shortcuts never pass over a way home.
part of search

proof fn home_is_in_reach(trip: Trip) {
  claim every whole: Trip {
    if trip.could_end_as(whole) { is_in_reach(trip, trip.puzzle.home) }
  } by {
    if not trip.is_complete() { is_spelled_from_reach(trip, whole, whole.leaps.size - 1) }
  }
}

proof fn is_spelled_from_reach(trip: Trip, later: Trip, at: Int) {
  require trip.leads_to(later) and trip.leaps.size <= at < later.leaps.size
  claim is_in_reach(trip, later.leaps[at].to)

  prove every letter: u8 {
    later.leaps[at].to.bytes.count_of(letter)
      <= trip.bag.count_of(letter) + trip.word().bytes.count_of(letter)
  } by {
    letters_only_dwindle(trip, later, at, letter)
  }
}

spec fn is_in_reach(trip: Trip, word: [u8]) -> Bool {
  every letter: u8 {
    word.count_of(letter) <= trip.bag.count_of(letter) + trip.word().bytes.count_of(letter)
  }
}
