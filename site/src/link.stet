// The words of a link to a spot, as in "rule-able".
import ./trip { Puzzle, Trip, replay, replays_unchanged }
import ./words

part proofs/link

pub fn words_for(trip: Trip) -> Text { trip.route().join("-") }

// The trip that lands on just these words, or none if they'd break a rule or finish it.
pub fn spot_for(puzzle: Puzzle, text: Str) -> Trip? {
  // Every word is used, and a link never gets home.
  claim if result is some(spot) {
    spot.puzzle == puzzle and not spot.is_complete() and words_for(spot) == text.lower_ascii()
  }

  route = route_in(text.lower_ascii())
  spot = replay(puzzle, route)
  if spot.leaps.size == route.size and not spot.is_complete() { spot } else { none }
}

fn route_in(text: Str) -> List<Text> {
  claim result.map(word => word.bytes) == text.bytes.parts('-')
  claim result.join("-") == text

  route: List<Text> = text.split('-').list().map(word => copy word)
  proof parts_rejoin(text.bytes, route.map(word => word.bytes), "-".bytes)
  route
}

// A copied link gives the very leaps, edits and bag that it was copied from, in capitals or not.
pub proof fn links_lead_back(trip: Trip, text: Str) {
  require not trip.leaps.is_empty() and not trip.is_complete()
  require text == words_for(trip) or text.lower_ascii() == words_for(trip)
  claim spot_for(trip.puzzle, text) == trip

  listed_words_are_plain()
  splits_back(trip.route())
  replays_unchanged(trip, trip.leaps.size)
}

// Whether going to this spot would take away none of the player's own leaps.
pub fn keeps_own_leaps(spot: Trip, own: Trip) -> Bool {
  claim if spot.puzzle == own.puzzle { result == own.leads_to(spot) }

  spot.route().starts_with(own.route())
}
