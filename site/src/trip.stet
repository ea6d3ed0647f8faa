// The rules of a round trip.
import ./bag { bill_for, can_afford, cheapest_script, minus, pays_for_new_letters }
import ./distance { distance, fewest_edits }
import ./edits { Edit, is_shortest }
import ./words { is_word }

// A round trip takes three leaps at least, since the second can't undo the first.
pub type LeapCount = Int where it >= 3

pub data Puzzle { home: Text, leap_count: LeapCount, bag: List<u8> }
pub data Leap { from: Text, to: Text, script: List<Edit> }
pub type Refusal = finished | not_home | not_a_word | too_low | too_high | unpaid

// A trip so far. Other files can't write its fields, so no handler can break these rules.
pub type Trip {
  pub readonly puzzle: Puzzle,
  pub readonly leaps: List<Leap>,
  pub readonly bag: List<u8>,
}
  // Each leap starts where the one before it landed, and lands on a built-in word.
  claim every i, leap in @leaps {
    leap.from == (if i == 0 { @puzzle.home } else { @leaps[i - 1].to }) and is_word(leap.to)
  }
  // The first leap is one edit high, the second is two, and so on.
  claim every i, leap in @leaps {
    fewest_edits(leap.from, leap.to) == i + 1 and is_shortest(leap.script, leap.from, leap.to)
  }
  // The last leap lands on the starting word, and there's none after it.
  claim @leaps.size <= @puzzle.leap_count
  claim if @leaps.size == @puzzle.leap_count { @leaps[@leaps.size - 1].to == @puzzle.home }
  // Every letter of the puzzle's bag is still in the bag, or has paid for one new letter.
  claim every letter: u8 {
    @bag.count_of(letter) + @leaps.sum(leap => bill_for(leap.script).count_of(letter))
      == @puzzle.bag.count_of(letter)
  }
  // The same goes for the letters taken together.
  claim @bag.size + @leaps.sum(leap => bill_for(leap.script).size) == @puzzle.bag.size
  // Nothing is left to chance, so a trip's words are all that has to be saved.
  claim @bag == bag_after(@puzzle.bag, @leaps)
  claim every i, leap in @leaps {
    leap.script == cheapest_script(leap.from, leap.to, bag_after(@puzzle.bag, @leaps[..i]))
  }

spec fn bag_after(bag: [u8], leaps: [Leap]) -> [u8] {
  require bag.size <= Size.max_items()
  claim result.size <= bag.size

  latest = leaps.last() else return bag
  minus(bag_after(bag, leaps[..leaps.size - 1]), bill_for(latest.script))
}

pub fn Trip.new(puzzle: Puzzle) -> Trip {
  claim result.puzzle == puzzle and result.leaps.is_empty()

  Trip { puzzle, leaps: [], bag: puzzle.bag }
}

// The word that the jumper is standing on.
pub fn Trip.word(self) -> Str {
  if @leaps.last() is some(leap) { leap.to } else { @puzzle.home }
}

pub fn Trip.next_height(self) -> Int { @leaps.size + 1 }

pub fn Trip.is_last_leap(self) -> Bool { @next_height() == @puzzle.leap_count }

pub fn Trip.is_complete(self) -> Bool { @leaps.size == @puzzle.leap_count }

// The last leap can only go home, so its word isn't one of these.
pub fn Trip.words_to_choose(self) -> Int { max(@puzzle.leap_count - @next_height(), 0) }

// The words that the jumper has landed on.
pub fn Trip.route(self) -> List<Text> { @leaps.map(leap => leap.to) }

// Every word that's still to come has to be made of these.
pub fn Trip.letters_in_reach(self) -> List<u8> {
  claim result == @bag + @word().bytes

  concat([@bag, @word()])
}

pub fn Trip.letters_spent(self) -> Int {
  claim result == @leaps.sum(leap => bill_for(leap.script).size)

  @puzzle.bag.size - @bag.size
}

pub spec fn Trip.allows(self, word: Str) -> Bool {
  height = @leaps.size + 1
  is_word(word)
    and (height < @puzzle.leap_count or (height == @puzzle.leap_count and word == @puzzle.home))
    and fewest_edits(@word(), word) == height
    and can_afford(@word(), word, @bag)
}

// Works out the leap to this word without making it.
pub fn Trip.plan(self, word: Str) -> Leap fails Refusal {
  claim succeeds == @allows(word)
  claim if succeeds {
    result.from == @word()
      and result.to == word
      and result.script == cheapest_script(@word(), word, @bag)
  }

  // The reason that's given for a refusal is true.
  spec excess = fewest_edits(@word(), word) - @next_height()
  claim if fails :finished { @is_complete() }
  claim if fails :not_home { @is_last_leap() and word != @puzzle.home }
  claim if fails :not_a_word { not is_word(word) }
  claim if fails :too_low { excess < 0 }
  claim if fails :too_high { excess > 0 }
  claim if fails :unpaid { excess == 0 and not can_afford(@word(), word, @bag) }

  if @is_complete() { fail Refusal.finished }
  if @is_last_leap() and word != @puzzle.home { fail Refusal.not_home }
  if not is_word(word) { fail Refusal.not_a_word }
  height = distance(@word(), word)
  if height < @next_height() { fail Refusal.too_low }
  if height > @next_height() { fail Refusal.too_high }
  script = cheapest_script(@word(), word, @bag) else fail Refusal.unpaid
  Leap { from: @word(), to: word, script }
}

pub fn Trip.leap(edit self, word: Str) fails Refusal {
  claim succeeds == (old self).allows(word)
  claim if fails { identical(self, old self) }
  claim if succeeds {
    @puzzle == old @puzzle and @route() == (old self).route() + [word]
  }

  claim if succeeds { @leaps == (old @leaps) + [(old self).plan(word)] }

  leap = @plan(word)
  @bag = minus(@bag, bill_for(leap.script))
  @leaps.push(leap)
}

// The trip as it would be after this leap, or none if the leap would be refused.
pub fn Trip.after(self, word: Str) -> Trip? {
  claim (result is not none) == @allows(word)
  claim if result is some(further) {
    further.puzzle == @puzzle and further.leaps == @leaps + [@plan(word)]
  }

  var further = copy self
  further.leap(word) catch _ { return none }
  further
}

// Leaps to each word in turn, and stops at the first that the rules refuse.
pub fn replay(puzzle: Puzzle, route: [Text]) -> Trip {
  claim result.puzzle == puzzle and result.route().is_prefix_of(route)
  claim if route.get(result.leaps.size) is some(next) { not result.allows(next) }

  var trip = Trip(puzzle)
  for at, word in route {
    invariant trip.puzzle == puzzle and trip.route() == route[..at]

    trip.leap(word) catch _ { break }
  }

  trip
}

// The trip as it was after this many leaps.
pub fn Trip.cut_to(self, count: Int) -> Trip {
  require 0 <= count <= @leaps.size
  claim result.puzzle == @puzzle and result.leaps == @leaps[..count]

  proof replays_unchanged(self, count)
  replay(@puzzle, @route()[..count])
}

// Whether `later` is this trip, with any number of leaps added.
pub spec fn Trip.leads_to(self, later: Trip) -> Bool {
  later.puzzle == @puzzle and @leaps.is_prefix_of(later.leaps)
}

// Whether `whole` is one of the ways in which this trip could be finished.
pub spec fn Trip.could_end_as(self, whole: Trip) -> Bool {
  @leads_to(whole) and whole.is_complete()
}

// Whether the trip could be finished as `whole`, with no more than this many letters spent in all.
pub spec fn Trip.ends_within(self, whole: Trip, limit: Int) -> Bool {
  @could_end_as(whole) and whole.letters_spent() <= limit
}

// Whether `whole` takes only these words from here until its leap home.
pub spec fn Trip.keeps_to(self, whole: Trip, vocabulary: [Text]) -> Bool {
  every at in @leaps.size..whole.leaps.size - 1 { vocabulary.has(whole.leaps[at].to) }
}

// Whether each of the word's letters is now in the bag or underfoot.
pub spec fn Trip.has_letters_for(self, word: [u8]) -> Bool {
  every letter: u8 {
    word.count_of(letter) <= @bag.count_of(letter) + @word().bytes.count_of(letter)
  }
}

// Whether leaping to each of these words in turn would get the jumper home.
pub spec fn Trip.is_finished_by(self, rest: [Text]) -> Bool {
  any whole: Trip {
    @could_end_as(whole) and whole.route()[@leaps.size..] == rest
  }
}

// Whether no words at all would get the jumper home, whatever the player tried.
pub spec fn Trip.is_stranded(self) -> Bool {
  every whole: Trip { not @could_end_as(whole) }
}

// Trips that have landed on the same words have made the same edits, and paid the same letters.
pub proof fn words_decide_the_trip(trip: Trip, later: Trip) {
  require trip.puzzle == later.puzzle and trip.route().is_prefix_of(later.route())
  claim trip.leads_to(later)
  claim if trip.leaps.size == later.leaps.size { trip == later }

  same_leaps(trip, later, trip.leaps.size)
}

proof fn same_leaps(trip: Trip, later: Trip, count: Int) {
  require trip.puzzle == later.puzzle and trip.route().is_prefix_of(later.route())
  require 0 <= count <= trip.leaps.size
  claim trip.leaps[..count] == later.leaps[..count]

  if count > 0 { same_leaps(trip, later, count - 1) }
}

pub proof fn same_word_same_leap(trip: Trip, further: Trip) {
  require trip.leads_to(further) and further.leaps.size == trip.leaps.size + 1
  claim every whole: Trip {
    if trip.leads_to(whole) and whole.leaps.get(trip.leaps.size)?.to == further.word() {
      further.leads_to(whole)
    }
  }
}

// Each leap of any trip is one that a player would be allowed to make.
proof fn next_leap_is_allowed(trip: Trip, later: Trip) {
  require trip.leads_to(later) and trip.leaps.size < later.leaps.size
  claim trip.allows(later.leaps[trip.leaps.size].to)
}

pub proof fn ways_home_start_fairly(trip: Trip) {
  claim every whole: Trip {
    if trip.could_end_as(whole) and not trip.is_complete() {
      trip.allows(whole.leaps[trip.leaps.size].to)
    }
  }
}

// A trip that's saved as its words comes back just as it was. Undo saves fewer of them, which takes
// back just the later leaps.
pub proof fn replays_unchanged(trip: Trip, count: Int) {
  require 0 <= count <= trip.leaps.size

  spec replayed = replay(trip.puzzle, trip.route()[..count])
  claim replayed.leaps == trip.leaps[..count]
  claim if count == trip.leaps.size { replayed == trip }

  words_decide_the_trip(replayed, trip)
  if replayed.leaps.size < count { next_leap_is_allowed(replayed, trip) }
}

// A way home can be played, word for word, and a stranded jumper has none.
pub proof fn ways_home_are_played(trip: Trip, rest: [Text], route: [Text]) {
  require route == trip.route() + rest

  spec played = replay(trip.puzzle, route)
  claim if trip.is_finished_by(rest) { played.is_complete() and played.route() == route }
  claim if trip.is_stranded() { not played.is_complete() }

  if played.is_complete() { words_decide_the_trip(trip, played) }
  prove every whole: Trip {
    if trip.could_end_as(whole) and whole.route()[trip.leaps.size..] == rest { played == whole }
  } by {
    prove whole.route() == route
    replays_unchanged(whole, whole.leaps.size)
  }
}

// Every word that's still to come is made of letters that are now in the bag or underfoot.
pub proof fn is_spelled_from_reach(trip: Trip, later: Trip, at: Int) {
  require trip.leads_to(later) and trip.leaps.size <= at < later.leaps.size
  claim trip.has_letters_for(later.leaps[at].to)

  prove every letter: u8 {
    later.leaps[at].to.bytes.count_of(letter)
      <= trip.bag.count_of(letter) + trip.word().bytes.count_of(letter)
  } by {
    letters_only_dwindle(trip, later, at, letter)
  }
}

proof fn letters_only_dwindle(trip: Trip, later: Trip, at: Int, letter: u8) {
  require trip.leads_to(later) and trip.leaps.size <= at < later.leaps.size
  claim later.leaps[at].to.bytes.count_of(letter)
    <= trip.bag.count_of(letter) + trip.word().bytes.count_of(letter)

  gains_only_what_it_buys(trip, later, at, letter)
  prove later.leaps == trip.leaps + later.leaps[trip.leaps.size..at + 1] + later.leaps[at + 1..]
}

// The last leap is paid for from what's now in the bag, and can't use the letters that bought its
// own word.
pub proof fn leaves_enough_for_the_last_leap(trip: Trip, whole: Trip, letter: u8) {
  require trip.could_end_as(whole) and trip.words_to_choose() > 0

  spec final = whole.leaps.size - 1
  spec due = bill_for(whole.leaps[final].script).count_of(letter)
  claim due <= trip.bag.count_of(letter)
  claim due + whole.leaps[final].from.bytes.count_of(letter)
    <= trip.bag.count_of(letter) + trip.word().bytes.count_of(letter)

  gains_only_what_it_buys(trip, whole, final - 1, letter)
  prove whole.leaps == trip.leaps + whole.leaps[trip.leaps.size..final] + [whole.leaps[final]]
}

proof fn gains_only_what_it_buys(trip: Trip, later: Trip, at: Int, letter: u8) {
  require trip.leads_to(later) and trip.leaps.size <= at < later.leaps.size

  spec bought =
    later.leaps[trip.leaps.size..at + 1].sum(leap => bill_for(leap.script).count_of(letter))
  claim later.leaps[at].to.bytes.count_of(letter) <= trip.word().bytes.count_of(letter) + bought

  if at > trip.leaps.size { gains_only_what_it_buys(trip, later, at - 1, letter) }
  pays_for_new_letters(later.leaps[at].script, later.leaps[at].from, later.leaps[at].to)
}
