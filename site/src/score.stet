// How a finished trip is judged.
import time { Date }
import ./daily { Course }
import ./edits { Fate }
import ./trip { Trip }

pub const most_stars = 3
pub type StarCount = Int where 0 <= it <= most_stars

pub data Score { spent: Int, par: Int, had_hint: Bool }

pub fn Score.is_within_par(self) -> Bool { @spent <= @par }

// There's a star for getting home, one for thrift, and one for doing without hints.
pub fn Score.stars(self) -> StarCount {
  1 + (if @is_within_par() { 1 } else { 0 }) + (if @had_hint { 0 } else { 1 })
}

pub fn star_row(count: StarCount) -> Text { "★".repeat(count) + "☆".repeat(most_stars - count) }

// Shows the shape of a trip to a friend, without giving away its words.
pub fn share_text(date: Date, course: Course, trip: Trip, score: Score) -> Text {
  rows = trip.leaps.map(leap => leap.script.map(step => square(step.fate())).join(""))
  """
    Ever Higher Leaps 🐸 {course.title}, {date}
    {rows.join("\n")}
    {star_row(score.stars())} {score.spent} letters, par {score.par}
    """
}

table square(fate: Fate) -> Text {
  :kept    => "🟩"
  :swapped => "🟨"
  :added   => "🟦"
  :dropped => "🟥"
}

expect Score { spent: 10, par: 10, had_hint: false }.stars() == 3
expect Score { spent: 11, par: 10, had_hint: false }.stars() == 2
expect Score { spent: 9, par: 10, had_hint: true }.stars() == 2
expect Score { spent: 11, par: 10, had_hint: true }.stars() == 1
