// The best that's still in reach from where the frog stands. The lookout and the hints both go by
// this, so they can't disagree.
import ./daily { Daily }
import ./search { Rarity, Way, patience, way_within }
import ./trip { Trip, replay, words_decide_the_trip }
import ./words

// If `is_par_lost` is false, the search for par gave up.
pub type Prospect =
  | par(whole: Trip, rarity: Rarity)
  | home(whole: Trip, rarity: Rarity, is_par_lost: Bool)
  | dead_end
  | unknown(is_par_lost: Bool)

pub spec fn Prospect.is_true(self, trip: Trip, par: Int) -> Bool {
  (not @is_par_lost() or every whole: Trip { not trip.ends_within(whole, par) }) and match self {
    :par(whole, rarity) => Way.found(whole, rarity).is_true(trip, par)
    :home(whole, rarity, _) => Way.found(whole, rarity).is_true(trip, trip.puzzle.bag.size)
    :dead_end => trip.is_stranded()
    :unknown(_) => true
  }
}

pub fn Prospect.is_par_lost(self) -> Bool { self is :home(_, _, true) | :dead_end | :unknown(true) }

pub fn Prospect.gave_up(self) -> Bool {
  self is :par(_, :unsure) | :home(_, :unsure, _) | :home(_, _, false) | :unknown(_)
}

// The finished trip that was found, if any.
pub fn Prospect.way(self) -> Trip? {
  if self is :par(whole, _) | :home(whole, _, _) { whole } else { none }
}

pub fn prospect(daily: Daily, trip: Trip, looks: Int = patience) -> Prospect {
  claim result.is_true(trip, daily.par())
  claim if way_to_par(daily, trip, looks) is :found(whole, rarity) {
    result == :par(whole, rarity)
  } else {
    result is not :par(_, _)
  }

  // A search may give up, but not near the end, or on a player who has kept to the day's own route.
  claim if daily.is_followed_by(trip) {
    result is :par(_, _)
  } else {
    trip.words_to_choose() > 1 or not result.gave_up()
  }

  to_par = way_to_par(daily, trip, looks)
  if to_par is :found(whole, rarity) { return :par(whole, rarity) }
  match way_within(trip, trip.puzzle.bag.size, looks) {
    :found(whole, rarity) => :home(whole, rarity, to_par is :out_of_reach)
    :out_of_reach => :dead_end
    :unknown => :unknown(to_par is :out_of_reach)
  }
}

// How many leaps Back to par would keep, which is as many as leave par in reach.
pub fn leaps_to_keep(daily: Daily, trip: Trip) -> Int {
  claim 0 <= result < max(trip.leaps.size, 1)
  claim if trip.puzzle == daily.puzzle { prospect(daily, trip.cut_to(result)) is :par(_, _) }
  claim every more in result + 1..trip.leaps.size {
    if trip.cut_to(more) returns later {
      if prospect(daily, later) returns seen { seen is not :par(_, _) }
    }
  }

  for kept in reverse 1..trip.leaps.size {
    if way_to_par(daily, trip.cut_to(kept), patience) is :found(_, _) { return kept }
  }

  0
}

fn way_to_par(daily: Daily, trip: Trip, looks: Int) -> Way {
  claim result.is_true(trip, daily.par())
  claim if daily.is_followed_by(trip) {
    result is :found(_, _)
  } else {
    trip.words_to_choose() > 1 or not result.gave_up()
  }

  // A way that has been found stays in sight for as long as the trip keeps to it.
  claim if result is :found(whole, _) { was_found(daily, trip, whole, looks) }
  claim every whole: Trip {
    if was_found(daily, trip, whole, looks) and trip.leads_to(whole) { result is :found(_, _) }
  }

  way = search_for_par(daily, trip, looks)
  if way is not :unknown { return way }

  // This keeps that promise without relying on how much work a search takes.
  for kept in 0..trip.leaps.size {
    invariant every earlier: Trip {
      if earlier.leads_to(trip)
          and earlier.leaps.size < kept
          and found_from(daily, earlier, looks) is some(whole) {
        not trip.leads_to(whole)
      }
    }

    earlier = trip.cut_to(kept)
    whole = found_from(daily, earlier, looks) else continue
    if whole.leaps.starts_with(trip.leaps) { return known_way(trip, whole) }
  }

  :unknown
}

// Whether a search from this trip's position, or from an earlier one, finds this way.
pub spec fn was_found(daily: Daily, trip: Trip, whole: Trip, looks: Int) -> Bool {
  any earlier: Trip {
    earlier.leads_to(trip) and found_from(daily, earlier, looks) == whole
  }
}

fn found_from(daily: Daily, trip: Trip, looks: Int) -> Trip? {
  if search_for_par(daily, trip, looks) is :found(whole, _) { whole } else { none }
}

fn search_for_par(daily: Daily, trip: Trip, looks: Int) -> Way {
  claim result.is_true(trip, daily.par())
  claim if daily.is_followed_by(trip) {
    result is :found(_, _)
  } else {
    trip.words_to_choose() > 1 or not result.gave_up()
  }

  if not daily.is_followed_by(trip) { return way_within(trip, daily.par(), looks) }
  whole = replay(daily.puzzle, daily.route)
  proof words_decide_the_trip(trip, whole)
  known_way(trip, whole)
}

fn known_way(trip: Trip, whole: Trip) -> Way {
  proved require trip.could_end_as(whole)

  is_everyday = whole.leaps[trip.leaps.size..].all(leap => words.everyday.has(leap.to))
  :found(whole, if is_everyday { :everyday } else { :unsure })
}
