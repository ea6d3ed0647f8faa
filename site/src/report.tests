import ./daily { Course }
import ./helpers { daily_on, wandered }
import ./trip { replay }

fn said(course: Course, route: Str) -> Text {
  made = daily_on(1, course)
  stops = route.words().list().map(word => copy word)
  trip = replay(made.puzzle, stops)
  expect trip.route() == stops
  report = Report(made, trip)
  wording(report.prospect, report.counts)
}

fn wording(seen: Prospect, counts: Counts?) -> Text {
  "{headline(seen)} {details(seen, counts)}".trim()
}

test said {
  :hop, ""                          => "Par is in reach."
  :hop, "rule"                      => "Par is in reach."
  :hop, "rule able"                 => "Par is in reach. 108 words get home, and 6 of them are within par."
  :hop, "rule able beg"             => "Par is in reach."
  :hop, "ride dime"                 => "Par is in reach. 11 words get home, and 1 is within par."
  :hop, "rule sure"                 => "Par is in reach. A less common word is needed. 33 words get home, and 1 is within par."
  :hop, "rule bull"                 => "Home is in reach, but par isn't. 76 words get home, and none is within par."
  :hop, "rule bull bag"             => "Home is in reach, but par isn't."
  :hop, "rule bull mud"             => "Dead end! There's no way home."
  :moonshot, "sound son"            => "Par is in reach."
  :moonshot, "sound son mind"       => "Dead end! There's no way home."
  :moonshot, "sound son mind model" => "Dead end! There's no way home. No word gets home."
  :moonshot, "sound son mole"       => "Par is in reach. A less common word is needed."
  :moonshot, "sound son mole match" => "Home is in reach, but par isn't. A less common word is needed. 1 word gets home, and none is within par."
}

test "a search that gave up says only what it knows" {
  made = daily_on(1, :hop)
  whole = replay(made.puzzle, made.route)
  (seen, expected) = each(
    (Prospect.par(whole, :unsure), "Par is in reach. It may take a less common word."),
    (Prospect.home(whole, :everyday, false), "Home is in reach. The lookout can't tell about par."),
    (Prospect.unknown(true), "Par is out of reach. The lookout can't tell about home."),
    (Prospect.unknown(false), "The lookout can't tell from here."),
  )
  expect wording(seen, none) == expected
}

test "the counts agree with playing every listed word" {
  set_time_limit(2m)
  course = each(Course.hop, Course.vault, Course.moonshot)
  for day in 1..=8 {
    made = daily_on(day, course)
    leaps = course.leap_count - 2
    for trip in [wandered(made.puzzle, leaps, day), replay(made.puzzle, made.route[..leaps])] {
      if trip.leaps.size < leaps { continue }
      ways = words.all.filter_map(word => trip.after(word)?.after(made.puzzle.home))
      within_par = ways.count(way => way.letters_spent() <= made.par())
      expect Report(made, trip).counts == Counts { home: ways.size, within_par }
    }
  }
}

test "it gives up in under 1 in 20 Moonshot positions reached at random" {
  set_time_limit(2m)
  var positions = 0, gave_up = 0
  for day in 1..=25 {
    made = daily_on(day, :moonshot)
    trip = wandered(made.puzzle, 4, day)
    for leaps in 1..=trip.leaps.size {
      positions += 1
      if prospect(made, trip.cut_to(leaps)).gave_up() { gave_up += 1 }
    }
  }

  expect positions == 100 and gave_up < 5
}
