// What would happen if the jumper leapt to the word that's being typed.
import ./bag { bill_for, shortfall }
import ./distance { distance }
import ./edits { Edit }
import ./search { lost_letters }
import ./trip { Leap, Refusal, Trip }
import ./wording { capitals, edit_count, letter_list }
import ./words

// A risky leap is allowed, though it's plain that the trip can't be finished after it.
pub type Outlook = waiting | refused | risky | clear

pub data Forecast {
  outlook: Outlook,
  message: Text,
  // The leap's height, if it's to a built-in word.
  height: Int? = none,
  // The edits that the leap would make, if it's allowed.
  script: List<Edit> = [],
}

pub fn forecast(trip: Trip, word: Str) -> Forecast {
  leap = trip.plan(word) catch refusal { return refused(trip, word, refusal) }
  allowed(trip, leap)
}

fn allowed(trip: Trip, leap: Leap) -> Forecast {
  price = "It costs {letter_list(bill_for(leap.script))}"
  (outlook, message) = match trouble_after(trip, leap.to) {
    some(trouble) => (Outlook.risky, "{price}, but {trouble}.")
    none => (Outlook.clear, "Just right! {price}.")
  }

  Forecast { outlook, message, height: trip.next_height(), script: leap.script }
}

fn trouble_after(trip: Trip, word: Str) -> Text? {
  further = try trip.after(word)
  (home, height) = (trip.puzzle.home, further.next_height())
  if further.is_last_leap() and distance(word, home) != height {
    return "home is then {edit_count(distance(word, home))} away, and the last leap has to be {height}"
  }

  missing = if further.is_last_leap() {
    shortfall(word, home, further.bag)
  } else {
    lost_letters(further)
  }

  if missing.is_empty() {
    none
  } else {
    "you'd be short of {letter_list(missing)} for getting home"
  }
}

fn refused(trip: Trip, word: Str, refusal: Refusal) -> Forecast {
  (here, there) = (capitals(trip.word()), capitals(word))
  height = distance(trip.word(), word)
  gap = "{there} is {edit_count(height)} from {here}, and this leap has to be {trip.next_height()}."
  match refusal {
    :finished => Forecast { outlook: :waiting, message: "You're home." }
    :not_home => Forecast { outlook: :refused, message: "The last leap has to land at home." }
    :not_a_word => Forecast { outlook: :waiting, message: why_not_a_word(word) }
    :too_low => Forecast { outlook: :refused, message: "Too low. {gap}", height }
    :too_high => Forecast { outlook: :refused, message: "Too high. {gap}", height }
    :unpaid => {
      missing = letter_list(shortfall(trip.word(), word, trip.bag))
      Forecast {
        outlook: :refused,
        message: "Right height, but the bag is short of {missing}.",
        height,
      }
    }
  }
}

fn why_not_a_word(text: Str) -> Text {
  if text.is_empty() {
    "An edit changes, adds or removes one letter. New letters come out of the bag."
  } else if not text.bytes.all(letter => letter is 'a'..='z') {
    "Use only the letters A to Z."
  } else if not (words.shortest <= text.size <= words.longest) {
    "Words have {words.shortest} to {words.longest} letters."
  } else {
    "{capitals(text)} isn't in the word list."
  }
}
