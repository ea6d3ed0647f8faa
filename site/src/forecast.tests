import ./trip { Puzzle, replay }

fn trip_from_cat(leap_count: Int, bag: Str, route: [Text]) -> Trip {
  replay(Puzzle { home: "cat", leap_count, bag: bag.bytes }, route)
}

fn from_cot(word: Str) -> (Outlook, Text) {
  Forecast { outlook, message, .. } = forecast(trip_from_cat(3, "acdgot", ["cot"]), word)
  (outlook, message)
}

test from_cot {
  "dog"     => (:clear, "Just right! It costs D and G.")
  "dot"     => (:refused, "Too low. DOT is 1 edit from COT, and this leap has to be 2.")
  "dad"     => (:refused, "Too high. DAD is 3 edits from COT, and this leap has to be 2.")
  "log"     => (:refused, "Right height, but the bag is short of L.")
  "tat"     => (:risky, "It costs T and A, but home is then 1 edit away, and the last leap has to be 3.")
  "dgo"     => (:waiting, "DGO isn't in the word list.")
  "do"      => (:waiting, "Words have 3 to 6 letters.")
  "cottage" => (:waiting, "Words have 3 to 6 letters.")
  "café"    => (:waiting, "Use only the letters A to Z.")
}

test "a leap that strands the jumper is flagged, however many leaps are left" {
  trip = trip_from_cat(each(3, 5), "adgot", ["cot"])
  expect forecast(trip, "dog").message
    == "It costs D and G, but you'd be short of C for getting home."
}

test "a warning names each copy of a letter that would be lost, and none that's in reach" {
  (bag, message) = each(
    ("ai", "It costs A and I, but you'd be short of E and L for getting home."),
    ("aie", "It costs A and I, but you'd be short of L for getting home."),
    ("aiel", "Just right! It costs A and I."),
  )
  trip = replay(Puzzle { home: "bell", leap_count: 5, bag: "{bag}bt".bytes }, ["tell"])
  expect forecast(trip, "tail").message == message
}

test "a letter of home is lost once it's neither in the bag nor underfoot" {
  puzzle = Puzzle { home: "cat", leap_count: 3, bag: "adgo".bytes }
  expect lost_letters(replay(puzzle, ["cot"])) == ""
  expect lost_letters(replay(puzzle, ["cot", "dog"])) == "ct"
}

test "a letter that's underfoot but out of place is no help for the leap home" {
  expect forecast(trip_from_cat(3, "acopt", ["cap"]), "top").message
    == "It costs T and O, but you'd be short of T for getting home."
  expect forecast(trip_from_cat(3, "acoptt", ["cap"]), "top").outlook == :clear
}

test "a leap that only drops letters is free" {
  trip = Trip(Puzzle { home: "cart", leap_count: 4, bag: "c".bytes })
  expect forecast(trip, "art").message == "Just right! It costs nothing."
}

test "any text gets a forecast, which is encouraging only if the leap is allowed" (text: Text) {
  trip = trip_from_cat(3, "acdgot", ["cot"])
  expect (forecast(trip, text).outlook is :clear | :risky) == (trip.after(text) is not none)
}
