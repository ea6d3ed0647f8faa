// The state of the game, and the things that a player can do to it.
import storage
import time { Date }
import widgets/toasts
import ./choice
import ./daily { Course, daily }
import ./flight
import ./forecast { forecast }
import ./hint { Hint, first_hint }
import ./progress { Attempt, Progress }
import ./score { Score, StarCount }
import ./trip { Trip, replay }
import ./words

// If another tab moves the frog, the leap that's being shown here may no longer be the latest.
live saved = storage.slot(
  "progress",
  Progress(),
  from_text: Progress.from_text,
  on.outside_change: flight.cut_short(),
)

live attempt = @saved.value.attempt(choice.date, choice.course)

// What's in the word field.
pub var draft = ""

// The trip from which the player tried to leap to the draft, and was refused. Another tab may have
// moved the frog since.
var refused_at: Trip? = none
pub live was_refused = @refused_at == @trip

pub live puzzle_of_day = daily(choice.date, choice.course)
pub live trip = replay(@puzzle_of_day.puzzle, @attempt.route)

pub live current_score = Score {
  spent: @trip.letters_spent(),
  par: @puzzle_of_day.par(),
  had_hint: @attempt.had_hint,
}

// The last leap can only go home, so nobody has to type that.
pub live is_choosing = @trip.next_height() < @trip.puzzle.leap_count
pub live target: Text = if @is_choosing { @draft.trim().lower_ascii() } else { @trip.puzzle.home }

pub live outcome = forecast(@trip, @target)

// The page never marks a leap as refused while the rules allow it.
tested claim if @was_refused { @outcome.outlook is :waiting | :refused }

// A hint is kept with the trip that it was for, and shows only while the frog is there.
var latest_hint: (Trip, Hint)? = none

pub live current_hint: Hint? = if @latest_hint is some((asked_at, given)) and asked_at == @trip {
  given
} else {
  none
}

pub live can_hint = @is_choosing and (@current_hint is none or @current_hint?.fuller() is not none)

// The most stars that this course has earned on the day that's open.
pub fn best_stars(course: Course) -> StarCount {
  @saved.value.attempt(choice.date, course).best_stars
}

pub fn open(date: Date, course: Course) {
  if (date, course) == (choice.date, choice.course) { return }
  flight.cut_short()
  set_draft("")
  choice.open(date, course)
}

pub fn set_draft(text: Str) {
  @draft = text
  @refused_at = none
}

pub fn type_letter(letter: u8) {
  if @draft.size < words.longest { set_draft("{@draft}{Char(letter)}") }
}

pub fn erase_letter() { set_draft(@draft.first_bytes(max(@draft.size - 1, 0))) }

pub fn leap() {
  // Otherwise a double press would also take the leap home, before this one had been seen.
  if flight.is_airborne { return }
  if @trip.after(@target) is some(further) {
    if not save(Attempt { ..@attempt, route: further.route() }) { return }

    // The stars are counted after that save, which brings in any hint that another tab has had.
    if @trip.is_complete() {
      _ = save(Attempt { ..@attempt, best_stars: @current_score.stars() })
    }

    set_draft("")
    flight.play(@trip.leaps.size, @trip.is_complete())
  } else {
    @refused_at = @trip
  }
}

pub fn ask_for_hint() {
  given = @current_hint?.fuller() else first_hint(@puzzle_of_day, @trip)
  if given.costs_a_star() and not save(Attempt { ..@attempt, had_hint: true }) { return }
  @latest_hint = (@trip, given)
}

pub fn undo() { keep_leaps(max(@trip.leaps.size - 1, 0)) }

pub fn start_over() { keep_leaps(0) }

fn keep_leaps(count: Int) {
  flight.cut_short()
  if save(Attempt { ..@attempt, route: @trip.route()[..count] }) { set_draft("") }
}

// If this tab was behind, it catches up instead, and this returns false.
fn save(changed: Attempt) -> Bool {
  (day, chosen, seen) = (choice.date, choice.course, @attempt.route)
  was_current = @saved.change(it => it.record(day, chosen, seen, changed))
  if not was_current {
    toasts.show("This trip had changed in another tab. Here's how it stands now.")
  }

  was_current
}
