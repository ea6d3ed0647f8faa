import codec
import sha256 { sha256 }
import ./bag { cheapest_script }

fn date(text: Str) -> Date { Date.parse(text) else panic("that isn't a date") }

test "no day of a year needs the reserve puzzle, and every par takes some thrift" {
  set_time_limit(2m)
  course = each(Course.hop, Course.vault, Course.moonshot)
  for day in date("2027-01-01").through(date("2027-12-31")) {
    made = daily(day, course)
    expect made.puzzle.leap_count == course.leap_count and made.puzzle.home.size == course.home_size
    expect made.route.all(word => words.everyday.has(word))

    // A trip that paid for every edit would spend 1 + 2 + … letters.
    expect made.par() < min(made.puzzle.bag.size, course.leap_count * (course.leap_count + 1) / 2)
  }
}

test "dates long past and far ahead have puzzles too" {
  day = date(each("0001-01-01", "1969-12-31", "2028-02-29", "9999-12-31"))
  expect daily(day, :vault).puzzle.leap_count == 5
}

test "a month's puzzles are all different" {
  puzzles = date("2027-03-01").through(date("2027-03-31")).map(day => daily(day, :hop).puzzle)
  expect Set.of(puzzles).size == 31
}

// Saved trips are replayed on their day's puzzle, so a change here would cost people their trips.
test "a day's puzzle stays as it was published" {
  made = daily(date("2027-03-01"), :hop)
  expect made.puzzle == Puzzle { home: "rude", leap_count: 4, bag: "abcdegillmorsu".bytes }
  expect made.route == ["rule", "able", "beg", "rude"] and made.par() == 7
}

// The answers below were recorded from the game as it was published. If one differs, undo the
// change that caused it, and don't record a new answer.

// All that a player sees of a day's puzzle: its home, its bag, its par, and the route that set par.
fn published(day: Str, course: Course) -> Text {
  made = daily(date(day), course)
  "{made.puzzle.home} {made.puzzle.bag.utf8_lossy()} {made.par()}: {made.route.join(" ")}"
}

test published {
  "0001-01-01", :hop      => "dive acdegiklnopstv 8: dine link clip dive"
  "0001-01-01", :vault    => "diner addefgklmnorstuv 9: dine ink fig image diner"
  "0001-01-01", :moonshot => "match abcdeghhiklmmoprrsttuy 15: march porch pot bother thirty match"
  "1969-12-31", :hop      => "more adeghmnopsttt 8: tore shore star more"
  "1969-12-31", :vault    => "handy abccdeeghkmnpstuwy 9: candy band badge agent handy"
  "1969-12-31", :moonshot => "night aabcdeeghhiklmnrrstttw 15: tight tiger tame led settle night"
  "2026-01-01", :hop      => "cave abcegkmnprstuv 7: cane make met cave"
  "2026-01-01", :vault    => "truck abccehiklnprsttuy 10: trunk run rice cab truck"
  "2026-01-01", :moonshot => "pound abcdehhhllmmnoopprstuw 15: hound mount moth heat shadow pound"
  "2027-01-09", :hop      => "road aeilmnorrsttuy 7: toad rod model road"
  "2027-01-09", :vault    => "drove abdddeghillnorstuvw 11: drive bride build air drove"
  "2027-01-09", :moonshot => "crest abbcdeeehillmnoprsstuwy 15: chest chase cab also melody crest"
  "2028-02-29", :hop      => "tear abdeehlosttuw 7: wear were store tear"
  "2028-02-29", :vault    => "cheat abcdeeghlnoprstvw 9: heat heel chew once cheat"
  "2028-02-29", :moonshot => "drove abcdeehikknoorsttuvw 13: dove does chest act cotton drove"
  "2045-12-31", :hop      => "moss abdeghimnosstu 8: boss both about moss"
  "2045-12-31", :vault    => "catch abccdefhhlmnrsttuw 11: hatch arch fetch belt catch"
  "2045-12-31", :moonshot => "crust aabcdeikllmoprrstuwwy 14: crest best blew lose always crust"
  "9999-12-31", :hop      => "save abcehillmpsvw 6: shave wave web save"
  "9999-12-31", :vault    => "touch abccdeghilmnoprstu 10: tough tour born chop touch"
  "9999-12-31", :moonshot => "crest abccdeghhimoopqrrrsstu 15: rest quest hurt about doctor crest"
}

fn fingerprint(lines: [Text]) -> Text { codec.hex(sha256(lines.join("\n"))[..8]) }

test "every puzzle from December 2026 to the end of 2027 stays as it was published" {
  set_time_limit(2m)
  (month, recorded) = each(
    ("2026-12", "5916c561c6c6a5db"),
    ("2027-01", "8bbb1cb5f2667639"),
    ("2027-02", "6014c5bd841c8a33"),
    ("2027-03", "50069b047b454894"),
    ("2027-04", "513ff8bdaf228ad0"),
    ("2027-05", "08ec91d3324f4554"),
    ("2027-06", "aa5787aedccf25bb"),
    ("2027-07", "78c8ddc134bf0027"),
    ("2027-08", "47fa6c48a24a8f68"),
    ("2027-09", "31039b067328450f"),
    ("2027-10", "927fb6dcad0cd205"),
    ("2027-11", "90de8b88d2ce997a"),
    ("2027-12", "208387d973db1a77"),
  )
  days = date("2026-12-01")
    .through(date("2027-12-31"))
    .map(day => "{day}")
    .filter(day => day.starts_with(month))
  expect fingerprint(days.flat_map(day => Course.all.map(course => published(day, course))))
    == recorded
}

// One word more or less could change the puzzle of any day, even one that isn't listed above.
test "the everyday words stay as they were published" {
  expect fingerprint(words.everyday) == "9e477486739aa6b7"
}

// A word may be added, and then goes here too.
const added_words: List<Text> = [
  "droves", "feds", "givens", "haves", "hellos", "maybes", "sterns", "stiffs", "wholes",
]

// Taking one out would cut short any saved trip that landed on it.
test "no word has been taken out of the list" {
  expect fingerprint(words.all.filter(word => not added_words.has(word))) == "5482905b89251e1f"
  expect added_words.all(word => words.is_word(word))
}

// What a leap between each two of these words would cost, if the bag could pay for anything.
fn bills_between(sample: [Text]) -> List<Text> {
  sample.flat_map(from => sample.map(to => {
    script = cheapest_script(from, to, to) else panic("a word's own letters pay for it")
    "{from} {to} {bill_for(script).sorted().utf8_lossy()}"
  }))
}

// Only a trip's words are saved. If a tie went another way, a later leap might lack its letter.
test "ties between equally cheap edits go as they did when the game was published" {
  set_time_limit(2m)
  sample = words.everyday.chunks(20).map(chunk => chunk[0])
  expect fingerprint(bills_between(sample)) == "edeeb479eadab017"
}
