// The words that are still worth a search's while. Each leap rules more of them out.
import ./bag { bill_for, can_pay, drops_only_what_it_has }
import ./distance { distance, fewest_edits }
import ./edits { Edit, is_shortest, shortest_scripts }
import ./sketch { Sketch, covers_what_can_be_paid }
import ./trip { Puzzle, Trip, leaves_enough_for_the_last_leap, is_spelled_from_reach }

part proofs/stops

// A word to land on. If it's to be the last before home, `bill` is what the leap home might cost.
pub type Stop {
  pub readonly word: Text,
  // In a browser, these are much quicker to read than a text's bytes.
  pub readonly letters: List<u8>,
  bill: List<u8>,
  bill_sketch: Sketch,
  total_sketch: Sketch,
}
  claim @letters == @word.bytes
  claim @bill_sketch.depicts(@bill) and @total_sketch.depicts(@letters + @bill)

fn stop_at(word: Str, bill: [u8]) -> Frozen<Stop> {
  claim result.word == word and result.bill == bill

  letters = concat([word])
  (bill_sketch, total_sketch) = (Sketch(bill), Sketch(letters + bill))
  Frozen.of(Stop { word, letters, bill, bill_sketch, total_sketch })
}

// `last` has the words that could come just before home, once for each way to pay for that leap.
pub data Stops { midway: List<Frozen<Stop>>, last: List<Frozen<Stop>> }

// Whether these have all the stops that the trip would make if it ended as `whole`.
pub spec fn Stops.allow(self, trip: Trip, whole: Trip) -> Bool {
  final = whole.leaps.size - 1
  trip.could_end_as(whole)
    and (every at in trip.leaps.size..final - 1 { lists(@midway, whole.leaps[at].to, []) })
    and (trip.leaps.size >= final
      or lists(@last, whole.leaps[final].from, bill_for(whole.leaps[final].script)))
}

spec fn lists(stops: [Frozen<Stop>], word: Text, bill: [u8]) -> Bool {
  any stop in stops { stop.word == word and stop.bill == bill }
}

pub spec fn Stops.has_word(self, word: Text) -> Bool {
  (any stop in @midway { stop.word == word }) or any stop in @last { stop.word == word }
}

pub fn Stops.new(trip: Trip, vocabulary: [Text]) -> Stops {
  claim every word: Text {
    if result.has_word(word) { vocabulary.has(word) }
  }

  claim every whole: Trip {
    if trip.could_end_as(whole) and trip.keeps_to(whole, vocabulary) { result.allow(trip, whole) }
  }

  letters = trip.letters_in_reach()
  in_reach = vocabulary.filter(word => can_pay(letters, word))
  midway = in_reach.map(word => stop_at(word, []))
  last = last_stops(trip.puzzle, in_reach)
  prove every whole: Trip {
    if trip.could_end_as(whole) and trip.keeps_to(whole, vocabulary) {
      every at in trip.leaps.size..whole.leaps.size - 1 { in_reach.has(whole.leaps[at].to) }
    }
  } by {
    prove every at in trip.leaps.size..whole.leaps.size - 1 {
      in_reach.has(whole.leaps[at].to)
    } by {
      is_spelled_from_reach(trip, whole, at)
    }
  }

  prove every word in in_reach { lists(midway, word, []) }
  Stops { midway, last }
}

fn last_stops(puzzle: Puzzle, vocabulary: [Text]) -> List<Frozen<Stop>> {
  claim every stop in result { vocabulary.has(stop.word) }
  claim every word in vocabulary { lists_all_bills(result, puzzle, word) }

  var stops = List<Frozen<Stop>>()
  for word in vocabulary { stops.append(last_stops_at(puzzle, word)) }
  stops
}

fn last_stops_at(puzzle: Puzzle, word: Text) -> List<Frozen<Stop>> {
  claim every stop in result { stop.word == word }
  claim lists_all_bills(result, puzzle, word)

  bills = bills_at(puzzle.leap_count, concat([word]), concat([puzzle.home]))
  bills.map(bill => stop_at(word, bill))
}

spec fn lists_all_bills(stops: [Frozen<Stop>], puzzle: Puzzle, word: Text) -> Bool {
  every script: List<Edit> {
    if is_shortest(script, word, puzzle.home)
        and fewest_edits(word, puzzle.home) == puzzle.leap_count {
      lists(stops, word, bill_for(script))
    }
  }
}

// All that a leap between these words might cost, or nothing if it would have another height.
fn bills_at(height: Int, from: [u8], to: [u8]) -> List<List<u8>> {
  claim every script: List<Edit> {
    if is_shortest(script, from, to) and fewest_edits(from, to) == height {
      result.has(bill_for(script))
    }
  }

  if distance(from, to) != height { return [] }
  var bills = List<List<u8>>()
  for script in shortest_scripts(from, to) {
    bill = bill_for(script)
    if not bills.has(bill) { bills.push(bill) }
  }

  bills
}

// Leaves out stops that the trip has no letters for, or that would take its cost over the limit.
pub fn Stops.narrowed(self, trip: Trip, limit: Int) -> Stops {
  proved require trip.words_to_choose() > 0
  claim every word: Text {
    if result.has_word(word) { @has_word(word) }
  }

  claim every whole: Trip {
    if @allow(trip, whole) and whole.letters_spent() <= limit { result.allow(trip, whole) }
  }

  (bag, in_reach) = (Sketch(trip.bag), Sketch(trip.letters_in_reach()))

  // An edit is free only if it drops a letter, and each of those is underfoot now or was paid for.
  // So apart from a change in the word's length, at least every second edit costs a letter.
  edits_to_come = total_height(trip.puzzle.leap_count - 1) - total_height(trip.leaps.size)
  room = 2 * (limit - trip.letters_spent()) + trip.word().size - edits_to_come
  last = @last.filter(
    stop => stop.letters.size + 2 * stop.bill.size <= room
      and bag.might_cover(stop.bill_sketch)
      and in_reach.might_cover(stop.total_sketch)
  )

  prove every whole: Trip {
    if @allow(trip, whole) and whole.letters_spent() <= limit {
      lists(
        last,
        whole.leaps[whole.leaps.size - 1].from,
        bill_for(whole.leaps[whole.leaps.size - 1].script),
      )
    }
  } by {
    leap = whole.leaps[whole.leaps.size - 1]
    last_stop_is_affordable(trip, whole)
    prove every stop in @last {
      if stop.word == leap.from and stop.bill == bill_for(leap.script) { last.has(stop) }
    } by {
      last_stop_stays(trip, whole, stop, bag, in_reach)
    }
  }

  if last.is_empty() or trip.words_to_choose() == 1 { return Stops { midway: [], last } }
  midway = @midway.filter(stop => in_reach.might_cover(stop.total_sketch))
  proof midway_stops_stay(trip, @midway, midway, in_reach)
  Stops { midway, last }
}

// How many edits a trip makes in its first leaps.
fn total_height(leaps: Int) -> Int { leaps * (leaps + 1) / 2 }
