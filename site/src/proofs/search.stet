// Why the search's shortcuts never pass over a way home.
part of search

proof fn follows_the_daily_route(daily: Daily, trip: Trip) {
  require trip.puzzle == daily.puzzle and trip.route().is_prefix_of(daily.route)
  claim every whole: Trip {
    if whole.puzzle == daily.puzzle and whole.route() == daily.route { trip.leads_to(whole) }
  } by {
    words_decide_the_trip(trip, whole)
  }
}

proof fn home_is_in_reach(trip: Trip) {
  claim every whole: Trip {
    if trip.could_end_as(whole) { is_in_reach(trip, trip.puzzle.home) }
  } by {
    if not trip.is_complete() { is_spelled_from_reach(trip, whole, whole.leaps.size - 1) }
  }
}

proof fn ways_home_stay_in_reach(trip: Trip, vocabulary: [Text], in_reach: [Text]) {
  require every word in vocabulary {
    if is_in_reach(trip, word) { in_reach.has(word) }
  }

  claim every whole: Trip {
    if ends_within(trip, whole, vocabulary) { ends_within(trip, whole, in_reach) }
  } by {
    prove every at in trip.leaps.size..whole.leaps.size - 1 {
      in_reach.has(whole.leaps[at].to)
    } by {
      is_spelled_from_reach(trip, whole, at)
    }
  }
}

proof fn is_spelled_from_reach(trip: Trip, later: Trip, at: Int) {
  require trip.leads_to(later) and trip.leaps.size <= at < later.leaps.size
  claim is_in_reach(trip, later.leaps[at].to)

  prove every letter: u8 {
    later.leaps[at].to.bytes.count_of(letter)
      <= trip.bag.count_of(letter) + trip.word().bytes.count_of(letter)
  } by {
    letters_only_dwindle(trip, later, at, letter)
  }
}

spec fn is_in_reach(trip: Trip, word: [u8]) -> Bool {
  every letter: u8 {
    word.count_of(letter) <= trip.bag.count_of(letter) + trip.word().bytes.count_of(letter)
  }
}
