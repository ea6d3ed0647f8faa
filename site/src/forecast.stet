// What would happen if the jumper leapt to the word that's being typed.
import ./bag { bill_for, nearest_script, shortfall }
import ./distance { distance }
import ./edits { Edit }
import ./search { lost_letters }
import ./trip { Leap, Refusal, Trip }
import ./wording { capitals, edit_count, letter_list }
import ./words

// A risky leap is allowed, though it's plain that the trip can't be finished after it.
pub type Outlook = waiting | refused | risky | clear

pub data Forecast {
  outlook: Outlook,
  message: Text,
  // The leap's height and its edits, if it's to a built-in word.
  height: Int? = none,
  script: List<Edit> = [],
  // What the leap would take from the bag, if it's allowed.
  bill: List<u8> = [],
}

pub fn forecast(trip: Trip, word: Str) -> Forecast {
  leap = trip.plan(word) catch refusal { return refused(trip, word, refusal) }
  allowed(trip, leap)
}

fn allowed(trip: Trip, leap: Leap) -> Forecast {
  bill = bill_for(leap.script)
  price = "It costs {letter_list(bill)}"
  (outlook, message) = match trouble_after(trip, leap.to) {
    some(trouble) => (Outlook.risky, "{price}, but {trouble}.")
    none => (Outlook.clear, "Just right! {price}.")
  }

  Forecast { outlook, message, height: trip.next_height(), script: leap.script, bill }
}

fn trouble_after(trip: Trip, word: Str) -> Text? {
  further = try trip.after(word)
  (home, height) = (trip.puzzle.home, further.next_height())
  if further.is_last_leap() and distance(word, home) != height {
    return "home is then {edit_count(distance(word, home))} away, and the last leap has to be {height}"
  }

  missing = if further.is_last_leap() {
    shortfall(word, home, further.bag)
  } else {
    lost_letters(further)
  }

  if missing.is_empty() {
    none
  } else {
    "you'd be short of {letter_list(missing)} for getting home"
  }
}

fn refused(trip: Trip, word: Str, refusal: Refusal) -> Forecast {
  match refusal {
    :finished => Forecast { outlook: :waiting, message: "You're home." }
    :not_home => Forecast { outlook: :refused, message: "The last leap has to land at home." }
    :not_a_word => Forecast { outlook: :waiting, message: why_not_a_word(word) }
    :too_low => missed(trip, word, "Too low. {how_far(trip, word)}")
    :too_high => missed(trip, word, "Too high. {how_far(trip, word)}")
    :unpaid => {
      missing = letter_list(shortfall(trip.word(), word, trip.bag))
      missed(trip, word, "Right height, but the bag is short of {missing}.")
    }
  }
}

// Distances are easy to misjudge, so a word that's refused still has its edits shown.
fn missed(trip: Trip, word: Str, message: Str) -> Forecast {
  script = nearest_script(trip.word(), word, trip.bag)
  Forecast { outlook: :refused, message, height: distance(trip.word(), word), script }
}

fn how_far(trip: Trip, word: Str) -> Text {
  (here, edits) = (trip.word(), edit_count(distance(trip.word(), word)))
  "{capitals(word)} is {edits} from {capitals(here)}, and this leap has to be {trip.next_height()}."
}

fn why_not_a_word(text: Str) -> Text {
  if text.is_empty() {
    "An edit changes, adds or removes one letter. New letters come out of the bag."
  } else if not text.bytes.all(letter => letter is 'a'..='z') {
    "Use only the letters A to Z."
  } else if not (words.shortest <= text.size <= words.longest) {
    "Words have {words.shortest} to {words.longest} letters."
  } else {
    "{capitals(text)} isn't in the word list."
  }
}
