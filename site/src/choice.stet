// Which puzzle is open. That's kept in the address, so a reload or a link comes back to it,
// unless it was today's and midnight has passed.
import browser
import locale
import router
import time { Date }
import ./daily { Course }

pub var today = local_today()

// An address with no day means this one. It stays put at midnight, so no trip is snatched away.
var opened_on = local_today()

pub live date = Date.parse(router.query("day") else "") else @opened_on
pub live course = Course.from_name(router.query("course") else "") else Course.hop

// The words of a link to a spot, until they've been used or turned down.
pub live link_words: Text = router.query("words") else ""

pub fn open(day: Date, chosen: Course) {
  // Today isn't spelled out, so that a bookmark always leads to the newest puzzle.
  if day == @today {
    @opened_on = day
    router.replace("?course={chosen.name}")
  } else {
    router.replace("?course={chosen.name}&day={day}")
  }
}

// Otherwise a reload would use them again, and undo what had been played since.
pub fn drop_link_words() {
  if not @link_words.is_empty() { router.replace("?course={@course.name}&day={@date}") }
}

// The puzzle's address, for anyone to open on any day.
pub fn full_address() -> Text {
  "{window.location.origin}{window.location.pathname}?course={@course.name}&day={@date}"
}

task watch_for_midnight {
  loop {
    await sleep(1m)
    @today = local_today()
  }
}

fn local_today() -> Date {
  now = Clock.now()
  locale.local_date(now) else time.date(now)
}
