// The state of the game, and the things that a player can do to it.
import locale
import storage
import time { Date }
import ./daily { Course, daily }
import ./flight
import ./forecast { forecast }
import ./progress { Attempt, Progress }
import ./trip { replay }
import ./words

pub var date = local_today()
pub var course = Course.hop

// If another tab moves the frog, the leap that's being shown here may no longer be the latest.
live saved = storage.slot("progress", Progress {}, on.outside_change: flight.cut_short())
live attempt = @saved.value.attempt(@date, @course)

// What's in the word field.
pub var draft = ""

// Whether the player has tried to leap to the draft, and been refused.
pub var was_refused = false

pub live todays = daily(@date, @course)
pub live trip = replay(@todays.puzzle, @attempt.route)

// The last leap can only go home, so nobody has to type that.
pub live target: Text = if @trip.is_last_leap() {
  @trip.puzzle.home
} else {
  @draft.trim().lower_ascii()
}

pub live outcome = forecast(@trip, @target)

fn local_today() -> Date {
  now = Clock.now()
  locale.local_date(now) else time.date(now)
}

pub fn set_draft(text: Str) {
  @draft = text
  @was_refused = false
}

pub fn type_letter(letter: u8) {
  if @draft.size < words.longest { set_draft("{@draft}{Char(letter)}") }
}

pub fn erase_letter() { set_draft(@draft.first_bytes(max(@draft.size - 1, 0))) }

pub fn leap() {
  // Otherwise a double press would also take the leap home, before this one had been seen.
  if flight.is_airborne { return }
  if @trip.after(@target) is some(further) {
    save(Attempt { ..@attempt, route: further.route() })
    set_draft("")
    flight.play()
  } else {
    @was_refused = true
  }
}

pub fn undo() { keep_leaps(max(@trip.leaps.size - 1, 0)) }

pub fn start_over() { keep_leaps(0) }

fn keep_leaps(count: Int) {
  flight.cut_short()
  save(Attempt { ..@attempt, route: @trip.route()[..count] })
  set_draft("")
}

fn save(changed: Attempt) {
  (day, chosen) = (@date, @course)
  @saved.change(it => it.record(day, chosen, changed))
}
