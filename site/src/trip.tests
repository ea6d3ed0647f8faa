fn cat(bag: Str) -> Puzzle { Puzzle { home: "cat", leap_count: 3, bag: bag.bytes } }

test "a round trip spends its new letters, and ends at home" {
  var trip = Trip(cat("acdgotx"))
  trip.leap("cot")
  expect trip.word() == "cot" and trip.bag == "acdgtx" and trip.next_height() == 2
  trip.leap("dog")
  expect trip.is_last_leap() and not trip.is_complete()
  trip.leap("cat")
  expect trip.is_complete() and trip.bag == "x" and trip.letters_spent() == 6
  expect trip.route() == ["cot", "dog", "cat"]
  expect trip.leap("boss") fails :finished
}

test "a leap is refused for the right reason" {
  trip = replay(cat("acdgot"), ["cot"])
  expect trip.plan("dgt") fails :not_a_word
  expect trip.plan("") fails :not_a_word
  expect trip.plan("cot") fails :too_low
  expect trip.plan("dot") fails :too_low
  expect trip.plan("dad") fails :too_high
  expect trip.plan("log") fails :unpaid
}

test "the last leap has to land at home" {
  trip = replay(cat("acdgot"), ["cot", "dog"])
  expect trip.plan("act") fails :not_home
}

test "the last leap has to be exactly as high as its turn" {
  expect replay(cat("acdgot"), ["cot", "tat"]).plan("cat") fails :too_low
}

test "the last leap is paid for too" {
  expect replay(cat("adgot"), ["cot", "dog"]).plan("cat") fails :unpaid
}

test "passing through home early doesn't end a longer trip" {
  trip = replay(Puzzle { ..cat("acdgot"), leap_count: 6 }, ["cot", "dog", "cat"])
  expect trip.leaps.size == 3 and not trip.is_complete()
}

test "a replay stops at the first word that's refused" {
  expect replay(cat("acdgot"), ["cot", "log", "dog"]).route() == ["cot"]
}
