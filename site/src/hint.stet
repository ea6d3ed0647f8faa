// Hints, which spell out a good next word one letter at a time.
import ./daily { Daily }
import ./prospect { prospect, was_found }
import ./search { patience }
import ./trip { Trip, same_word_same_leap }
import ./wording { capitals }

pub type Hint = spelling(word: Text, shown: Int) | dead_end | unknown

pub fn first_hint(daily: Daily, trip: Trip) -> Hint {
  // Whoever takes a hint can make that leap, and can still get home after it.
  claim if result is :spelling(word, _) {
    trip.allows(word) and any whole: Trip {
      trip.could_end_as(whole) and whole.route().get(trip.leaps.size) == word
    }
  }

  claim if result is :spelling(_, shown) { shown == 1 }
  claim if result is :dead_end { trip.is_stranded() }
  claim if trip.puzzle == daily.puzzle and trip.route().is_prefix_of(daily.route) {
    trip.is_complete() or result is :spelling(_, 1)
  }

  // It agrees with the lookout, and gives the next word of whatever way that has found.
  spec seen = prospect(daily, trip)
  claim (result is :dead_end) == (seen is :dead_end)
  claim if seen.way() is some(whole) and not trip.is_complete() {
    result == :spelling(whole.leaps[trip.leaps.size].to, 1)
  }

  found = prospect(daily, trip)
  if found is :dead_end { return :dead_end }
  if found.way()?.leaps.get(trip.leaps.size) is some(next) {
    :spelling(next.to, 1)
  } else {
    :unknown
  }
}

// Following the hints from where par is said to be in reach always finishes within par, since
// that's said again after each of them.
pub proof fn hints_keep_par(daily: Daily, trip: Trip) {
  require prospect(daily, trip) is :par(_, _)
  claim if trip.is_complete() {
    trip.letters_spent() <= daily.par()
  } else {
    first_hint(daily, trip) is :spelling(word, _)
      and trip.after(word) is some(further)
      and prospect(daily, further) is :par(_, _)
  }

  if prospect(daily, trip) is :par(whole, _) and not trip.is_complete() {
    if trip.after(whole.leaps[trip.leaps.size].to) is some(further) {
      same_word_same_leap(trip, further)
      prove was_found(daily, further, whole, patience)
    }
  }
}

// The same hint with one more letter, or none if it has no more to give.
pub fn Hint.fuller(self) -> Hint? {
  claim if result is some(more) {
    self is :spelling(word, shown) and more == :spelling(word, shown + 1)
  }

  if self is :spelling(word, shown) and shown < word.size {
    :spelling(word, shown + 1)
  } else {
    none
  }
}

// Only help with a word is paid for.
pub fn Hint.costs_a_star(self) -> Bool { self is :spelling(_, _) }

pub fn Hint.message(self) -> Text {
  match self {
    :spelling(word, shown) if shown == word.size => "Try {capitals(word)}."
    :spelling(word, shown) =>
      "Try a word of {word.size} letters that begins with {capitals(word[..shown])}."
    :dead_end => "There's no way home from here. Undo a leap."
    :unknown => "No way home has turned up, though there may be one. Try undoing a leap."
  }
}
