import ./daily { Course }
import ./helpers { daily_on, wandered }

fn landed_on(words: Str) -> Text? { spot_for(daily_on(1, :hop).puzzle, words)?.route().join(" ") }

test landed_on {
  "rule"                    => "rule"
  "RULE-Able"               => "rule able"
  "rule-able-beg"           => "rule able beg"
  "rule-bull-mud"           => "rule bull mud"
  "rule-beg"                => none
  "rule-zzzz"               => none
  "nude"                    => none
  "rude"                    => none
  "rule-able-beg-rude"      => none
  "rule-able-beg-rude-rule" => none
  "rule-able-beg-bag"       => none
  "rule-"                   => none
  "-rule"                   => none
  "rule--able"              => none
  "rule able"               => none
  "rulé"                    => none
  ""                        => none
}

test "the words of a random trip lead back to it, at every leap" {
  set_time_limit(2m)
  course = each(Course.hop, Course.vault, Course.moonshot)
  for day in 1..=8 {
    trip = wandered(daily_on(day, course).puzzle, course.leap_count - 1, day)
    for leaps in 1..=trip.leaps.size {
      spot = trip.cut_to(leaps)
      expect spot_for(trip.puzzle, words_for(spot)) == spot
    }
  }
}
