// What the lookout says about a trip.
import ./daily { Daily }
import ./distance { distance }
import ./prospect { Prospect, leaps_to_keep, prospect }
import ./trip { Trip }
import ./words

// How many words get home, and how many of those are within par.
pub data Counts { home: Int, within_par: Int }

// A report carries the trip that it's about, so the page can tell when it's out of date.
pub type Report {
  pub readonly daily: Daily,
  pub readonly trip: Trip,
  pub readonly prospect: Prospect,
  pub readonly counts: Counts?,
  // How many leaps Back to par would keep, if par has been lost.
  pub readonly leaps_kept: Int?,
}
  claim @prospect == prospect(@daily, @trip) and @prospect.is_true(@trip, @daily.par())
  claim (@counts is not none) == (@trip.words_to_choose() == 1)
  claim if @counts is some(counts) { counts.are_true(@trip, @daily.par(), words.all) }
  claim @leaps_kept == if @prospect.is_par_lost() { leaps_to_keep(@daily, @trip) } else { none }

spec fn Counts.are_true(self, trip: Trip, par: Int, vocabulary: [Text]) -> Bool {
  @home == vocabulary.count(word => gets_home(trip, word, trip.puzzle.bag.size))
    and @within_par == vocabulary.count(word => gets_home(trip, word, par))
}

// Whether the trip can leap to this word, and be finished with no more than `limit` letters spent.
spec fn gets_home(trip: Trip, word: Text, limit: Int) -> Bool {
  any whole: Trip {
    trip.ends_within(whole, limit) and whole.leaps.get(trip.leaps.size)?.to == word
  }
}

pub fn Report.new(daily: Daily, trip: Trip) -> Report {
  claim result.daily == daily and result.trip == trip

  counts = if trip.words_to_choose() == 1 {
    some(count_last_words(trip, daily.par(), words.all))
  } else {
    none
  }

  seen = prospect(daily, trip)
  leaps_kept = if seen.is_par_lost() { leaps_to_keep(daily, trip) } else { none }
  Report { daily, trip, prospect: seen, counts, leaps_kept }
}

fn count_last_words(trip: Trip, par: Int, vocabulary: [Text]) -> Counts {
  proved require trip.words_to_choose() == 1
  claim result.are_true(trip, par, vocabulary)

  var counts = Counts { home: 0, within_par: 0 }
  for done, word in vocabulary {
    invariant counts.are_true(trip, par, vocabulary[..done])

    spent = spent_by_way_of(trip, word) else continue
    counts.home += 1
    if spent <= par { counts.within_par += 1 }
  }

  counts
}

// What the whole trip would cost with this as its last word, or none if that wouldn't get home.
fn spent_by_way_of(trip: Trip, word: Text) -> Int? {
  proved require trip.words_to_choose() == 1
  claim every limit: Int {
    gets_home(trip, word, limit) == (result is some(spent) and spent <= limit)
  }

  // These tests are much quicker than a leap, and rule out most words.
  if distance(trip.word(), word) != trip.next_height() { return none }
  if distance(word, trip.puzzle.home) != trip.puzzle.leap_count { return none }
  trip.after(word)?.after(trip.puzzle.home)?.letters_spent()
}

pub fn headline(seen: Prospect) -> Str {
  match seen {
    :par(_, _) => "Par is in reach."
    :home(_, _, true) => "Home is in reach, but par isn't."
    :home(_, _, false) => "Home is in reach."
    :dead_end => "Dead end! There's no way home."
    :unknown(true) => "Par is out of reach."
    :unknown(false) => "The lookout can't tell from here."
  }
}

pub fn details(seen: Prospect, counts: Counts?) -> Text {
  var sentences = List<Text>()
  if seen is :par(_, rarity) | :home(_, rarity, _) {
    if rarity == :less_common { sentences.push("A less common word is needed.") }
    if rarity == :unsure { sentences.push("It may take a less common word.") }
  }

  if seen is :home(_, _, false) { sentences.push("The lookout can't tell about par.") }
  if seen is :unknown(true) { sentences.push("The lookout can't tell about home.") }
  if counts is some(counted) { sentences.push(counted.sentence()) }
  sentences.join(" ")
}

fn Counts.sentence(self) -> Text {
  if @home == 0 { return "No word gets home." }
  thrifty = match @within_par {
    0 => "none is"
    1 => "1 is"
    else => "{@within_par.with_commas()} of them are"
  }

  "{@home.with_noun("word gets", "words get")} home, and {thrifty} within par."
}
