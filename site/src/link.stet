// The words of a link to a spot, as in "rule-able".
import ./trip { Puzzle, Trip, replay }

pub fn words_for(trip: Trip) -> Text { trip.route().join("-") }

// The trip that lands on just these words, or none if they'd break a rule or finish it.
pub fn spot_for(puzzle: Puzzle, words: Str) -> Trip? {
  route: List<Text> = words.lower_ascii().split('-').list().map(word => copy word)
  spot = replay(puzzle, route)
  if spot.leaps.size == route.size and not spot.is_complete() { spot } else { none }
}

// Whether going to this spot would take away none of the player's own leaps.
pub fn keeps_own_leaps(spot: Trip, own: Trip) -> Bool { spot.route().starts_with(own.route()) }
