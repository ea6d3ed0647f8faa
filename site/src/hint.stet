// Hints, which spell out a good next word one letter at a time.
import ./daily { Daily }
import ./search { way_home }
import ./trip { Trip }
import ./wording { capitals }

pub type Hint = spelling(word: Text, shown: Int) | dead_end | unknown

pub fn first_hint(daily: Daily, trip: Trip) -> Hint {
  // Whoever takes a hint can make that leap, and can still get home after it.
  claim if result is :spelling(word, _) {
    trip.allows(word) and any whole: Trip {
      trip.could_end_as(whole) and whole.route().get(trip.leaps.size) == word
    }
  }

  claim if result is :spelling(_, shown) { shown == 1 }
  claim if result is :dead_end { trip.is_stranded() }
  claim if trip.puzzle == daily.puzzle and trip.route().is_prefix_of(daily.route) {
    trip.is_complete() or result is :spelling(_, 1)
  }

  match way_home(daily, trip) {
    :found(whole, _) if not trip.is_complete() => :spelling(whole.leaps[trip.leaps.size].to, 1)
    :found(_, _) | :unknown => :unknown
    :out_of_reach => :dead_end
  }
}

// The same hint with one more letter, or none if it has no more to give.
pub fn Hint.fuller(self) -> Hint? {
  claim if result is some(more) {
    self is :spelling(word, shown) and more == :spelling(word, shown + 1)
  }

  if self is :spelling(word, shown) and shown < word.size {
    :spelling(word, shown + 1)
  } else {
    none
  }
}

// Only help with a word is paid for.
pub fn Hint.costs_a_star(self) -> Bool { self is :spelling(_, _) }

pub fn Hint.message(self) -> Text {
  match self {
    :spelling(word, shown) if shown == word.size => "Try {capitals(word)}."
    :spelling(word, shown) =>
      "Try a word of {word.size} letters that begins with {capitals(word[..shown])}."
    :dead_end => "There's no way home from here. Undo a leap."
    :unknown => "No way home has turned up, though there may be one. Try undoing a leap."
  }
}
