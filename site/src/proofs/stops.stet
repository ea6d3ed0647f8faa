// Why no stop that a way home needs is ever left out.
part of stops

proof fn midway_stops_stay(
  trip: Trip,
  all: [Frozen<Stop>],
  left: [Frozen<Stop>],
  in_reach: Sketch,
) {
  require in_reach.depicts(trip.bag + trip.word().bytes)
  require every stop in all {
    if in_reach.might_cover(stop.total_sketch) { left.has(stop) }
  }

  claim every whole: Trip {
    if trip.leads_to(whole) {
      every at in trip.leaps.size..whole.leaps.size {
        if lists(all, whole.leaps[at].to, []) { lists(left, whole.leaps[at].to, []) }
      }
    }
  } by {
    prove every at in trip.leaps.size..whole.leaps.size {
      if lists(all, whole.leaps[at].to, []) { lists(left, whole.leaps[at].to, []) }
    } by {
      prove every stop in all {
        if stop.word == whole.leaps[at].to and stop.bill.is_empty() { left.has(stop) }
      } by {
        midway_stop_stays(trip, whole, at, stop, in_reach)
      }
    }
  }
}

proof fn midway_stop_stays(trip: Trip, whole: Trip, at: Int, stop: Stop, in_reach: Sketch) {
  require trip.leads_to(whole) and trip.leaps.size <= at < whole.leaps.size
  require stop.word == whole.leaps[at].to and stop.bill.is_empty()
  require in_reach.depicts(trip.bag + trip.word().bytes)
  claim in_reach.might_cover(stop.total_sketch)

  is_spelled_from_reach(trip, whole, at)
  covers_what_can_be_paid(
    in_reach,
    trip.bag + trip.word().bytes,
    stop.total_sketch,
    stop.letters + stop.bill,
  )
}

proof fn last_stop_stays(trip: Trip, whole: Trip, stop: Stop, bag: Sketch, in_reach: Sketch) {
  require trip.could_end_as(whole) and trip.words_to_choose() > 0

  spec final = whole.leaps.size - 1

  require stop.word == whole.leaps[final].from and stop.bill == bill_for(whole.leaps[final].script)
  require bag.depicts(trip.bag) and in_reach.depicts(trip.bag + trip.word().bytes)

  claim bag.might_cover(stop.bill_sketch) and in_reach.might_cover(stop.total_sketch)

  prove every letter: u8 {
    stop.bill.count_of(letter) <= trip.bag.count_of(letter)
      and (stop.letters + stop.bill).count_of(letter)
        <= (trip.bag + trip.word().bytes).count_of(letter)
  } by {
    leaves_enough_for_the_last_leap(trip, whole, letter)
  }

  // Neither sketch rules out letters that are really there.
  covers_what_can_be_paid(bag, trip.bag, stop.bill_sketch, stop.bill)
  covers_what_can_be_paid(
    in_reach,
    trip.bag + trip.word().bytes,
    stop.total_sketch,
    stop.letters + stop.bill,
  )
}

proof fn last_stop_is_affordable(trip: Trip, whole: Trip) {
  require trip.could_end_as(whole) and trip.words_to_choose() > 0

  spec final = whole.leaps.size - 1
  claim whole.leaps[final].from.size + 2 * bill_for(whole.leaps[final].script).size
    <= 2 * (whole.letters_spent() - trip.letters_spent())
      + trip.word().size
      - (total_height(final) - total_height(trip.leaps.size))

  half_the_edits_are_paid_for(trip, whole, final)
}

proof fn half_the_edits_are_paid_for(trip: Trip, whole: Trip, until: Int) {
  require trip.leads_to(whole) and trip.leaps.size <= until < whole.leaps.size

  spec paid = whole.leaps[trip.leaps.size..until].sum(leap => bill_for(leap.script).size)
  claim total_height(until) - total_height(trip.leaps.size) + whole.leaps[until].from.size
    <= 2 * paid + trip.word().size

  if until > trip.leaps.size {
    half_the_edits_are_paid_for(trip, whole, until - 1)
    leap = whole.leaps[until - 1]
    drops_only_what_it_has(leap.script, leap.from, leap.to)
  }
}
