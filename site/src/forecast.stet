// What would happen if the jumper leapt to the word that's being typed.
import ./bag { affords_only_what_it_can_spell, bill_for, minus, nearest_script, shortfall }
import ./distance { distance, fewest_edits }
import ./edits { Edit, is_shortest }
import ./trip { Leap, Refusal, Trip, is_spelled_from_reach }
import ./wording { capitals, edit_count, letter_list }
import ./words

// A risky leap is allowed, though it's plain that the trip can't be finished after it.
pub type Outlook = waiting | refused | risky | clear

pub data Forecast {
  outlook: Outlook,
  message: Text,
  // The leap's height and its edits, if it's to a built-in word.
  height: Int? = none,
  script: List<Edit> = [],
  // What the leap would take from the bag, if it's allowed.
  bill: List<u8> = [],
}

// Why a trip plainly can't be finished.
type Trouble = home_at(distance: Int, needed: Int) | short_of(List<u8>)

pub fn forecast(trip: Trip, word: Str) -> Forecast {
  claim (result.outlook is :clear | :risky) == trip.allows(word)
  claim if result.height is some(height) {
    height == fewest_edits(trip.word(), word) and is_shortest(result.script, trip.word(), word)
  } else {
    result.script.is_empty()
  }

  // The edits and the price that are shown are the ones that the leap then has.
  claim if trip.after(word) is some(further) {
    result.height == further.leaps.size
      and result.script == further.leaps.last()?.script
      and every letter: u8 {
        result.bill.count_of(letter) == trip.bag.count_of(letter) - further.bag.count_of(letter)
      }
  }

  claim if not trip.allows(word) { result.bill.is_empty() }

  // Nobody is warned off a leap from which they could get home.
  claim if result.outlook == :risky { trip.after(word) is some(further) and further.is_stranded() }

  // Nobody is cheered on to lose a letter of home, or to a leap home that can't be made.
  claim if result.outlook == :clear and trip.after(word) is some(further) {
    lost_letters(further).is_empty()
      and if further.is_last_leap() and words.is_word(trip.puzzle.home) {
        further.allows(trip.puzzle.home)
      }
  }

  leap = trip.plan(word) catch refusal { return refused(trip, word, refusal) }
  allowed(trip, leap)
}

fn allowed(trip: Trip, leap: Leap) -> Forecast {
  bill = bill_for(leap.script)
  price = "It costs {letter_list(bill)}"
  further = trip.after(leap.to) else panic("a leap that was planned can be made")
  (outlook, message) = match trouble_in(further) {
    some(trouble) => (Outlook.risky, "{price}, but {trouble.warning()}.")
    none => (Outlook.clear, "Just right! {price}.")
  }

  Forecast { outlook, message, height: trip.next_height(), script: leap.script, bill }
}

fn trouble_in(trip: Trip) -> Trouble? {
  claim if result is none { lost_letters(trip).is_empty() } else { trip.is_stranded() }

  // What a warning says is so.
  claim if result is some(:home_at(away, needed)) {
    trip.is_last_leap()
      and away == fewest_edits(trip.word(), trip.puzzle.home)
      and needed == trip.puzzle.leap_count
      and away != needed
  }

  claim if result is some(:short_of(letters)) {
    not letters.is_empty()
      and letters
        == if trip.is_last_leap() {
          shortfall(trip.word(), trip.puzzle.home, trip.bag)
        } else {
          lost_letters(trip)
        }
  }

  (word, home, height) = (trip.word(), trip.puzzle.home, trip.next_height())
  proof affords_only_what_it_can_spell(word, home, trip.bag)
  if trip.is_last_leap() and distance(word, home) != height {
    return :home_at(distance(word, home), height)
  }

  missing = if trip.is_last_leap() { shortfall(word, home, trip.bag) } else { lost_letters(trip) }
  if missing.is_empty() { none } else { :short_of(missing) }
}

// The letters of home that are no longer in the bag or underfoot. No leap can bring one back.
fn lost_letters(trip: Trip) -> List<u8> {
  claim every letter: u8 {
    in_reach = trip.bag.count_of(letter) + trip.word().bytes.count_of(letter)
    result.count_of(letter) == max(trip.puzzle.home.bytes.count_of(letter) - in_reach, 0)
  }

  claim if not result.is_empty() { trip.is_stranded() }

  proof home_is_in_reach(trip)
  minus(trip.puzzle.home, trip.letters_in_reach())
}

proof fn home_is_in_reach(trip: Trip) {
  claim every whole: Trip {
    if trip.could_end_as(whole) { trip.has_letters_for(trip.puzzle.home) }
  } by {
    if not trip.is_complete() { is_spelled_from_reach(trip, whole, whole.leaps.size - 1) }
  }
}

fn Trouble.warning(self) -> Text {
  match self {
    :home_at(away, needed) =>
      "home is then {edit_count(away)} away, and the last leap has to be {needed}"
    :short_of(letters) => "you'd be short of {letter_list(letters)} for getting home"
  }
}

fn refused(trip: Trip, word: Str, refusal: Refusal) -> Forecast {
  match refusal {
    :finished => Forecast { outlook: :waiting, message: "You're home." }
    :not_home => Forecast { outlook: :refused, message: "The last leap has to land at home." }
    :not_a_word => Forecast { outlook: :waiting, message: why_not_a_word(word) }
    :too_low => missed(trip, word, "Too low. {how_far(trip, word)}")
    :too_high => missed(trip, word, "Too high. {how_far(trip, word)}")
    :unpaid => {
      missing = letter_list(shortfall(trip.word(), word, trip.bag))
      missed(trip, word, "Right height, but the bag is short of {missing}.")
    }
  }
}

// Distances are easy to misjudge, so a word that's refused still has its edits shown.
fn missed(trip: Trip, word: Str, message: Str) -> Forecast {
  script = nearest_script(trip.word(), word, trip.bag)
  Forecast { outlook: :refused, message, height: distance(trip.word(), word), script }
}

fn how_far(trip: Trip, word: Str) -> Text {
  (here, edits) = (trip.word(), edit_count(distance(trip.word(), word)))
  "{capitals(word)} is {edits} from {capitals(here)}, and this leap has to be {trip.next_height()}."
}

fn why_not_a_word(text: Str) -> Text {
  if text.is_empty() {
    "An edit changes, adds or removes one letter. New letters come out of the bag."
  } else if not text.bytes.all(letter => letter is 'a'..='z') {
    "Use only the letters A to Z."
  } else if not (words.shortest <= text.size <= words.longest) {
    "Words have {words.shortest} to {words.longest} letters."
  } else {
    "{capitals(text)} isn't in the word list."
  }
}
