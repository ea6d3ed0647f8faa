// The state of the game, and the things that a player can do to it.
import locale
import time { Date }
import ./daily { Course, daily }
import ./flight
import ./forecast { forecast }
import ./trip { replay }
import ./words

pub var date = local_today()
pub var course = Course.hop
var route: List<Text> = []

// What's in the word field.
pub var draft = ""

// Whether the player has tried to leap to the draft, and been refused.
pub var was_refused = false

pub live todays = daily(@date, @course)
pub live trip = replay(@todays.puzzle, @route)

// The last leap can only go home, so nobody has to type that.
pub live target: Text = if @trip.is_last_leap() {
  @trip.puzzle.home
} else {
  @draft.trim().lower_ascii()
}

pub live outcome = forecast(@trip, @target)

fn local_today() -> Date {
  now = Clock.now()
  locale.local_date(now) else time.date(now)
}

pub fn set_draft(text: Str) {
  @draft = text
  @was_refused = false
}

pub fn type_letter(letter: u8) {
  if @draft.size < words.longest { set_draft("{@draft}{Char(letter)}") }
}

pub fn erase_letter() { set_draft(@draft.first_bytes(max(@draft.size - 1, 0))) }

pub fn leap() {
  // Otherwise a double press would also take the leap home, before this one had been seen.
  if flight.is_airborne { return }
  if @trip.after(@target) is some(further) {
    @route = further.route()
    set_draft("")
    flight.play()
  } else {
    @was_refused = true
  }
}

pub fn undo() { keep_leaps(max(@trip.leaps.size - 1, 0)) }

pub fn start_over() { keep_leaps(0) }

fn keep_leaps(count: Int) {
  flight.cut_short()
  @route = @trip.route()[..count]
  set_draft("")
}
