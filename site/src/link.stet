// The words of a link to a spot, as in "rule-able".
import ./trip { Trip }

pub fn words_for(trip: Trip) -> Text { trip.route().join("-") }
