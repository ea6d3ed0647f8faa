// What the browser keeps between visits. Only the words of a trip are saved, and they're replayed
// by the rules, so nothing that's stored can put the page in a state that the rules don't allow.
import json { Json }
import time { Date }
import ./daily { Course }
import ./score { StarCount }

pub data Attempt { route: List<Text> = [], had_hint: Bool = false, best_stars: StarCount = 0 }
pub Attempt is Json

// Other files can't write the attempts, so they can take away what was earned only by replacing the
// whole value. That game.stet never does so is only tested.
pub type Progress { attempts: Map<Text, Attempt> = Map() }
  claim every method { forgets_nothing(old self, self) }

pub Progress is Json

// No course of any day has lost a star, or the mark of a hint.
spec fn forgets_nothing(was: Progress, now: Progress) -> Bool {
  every name, earlier in was.attempts {
    now.attempts.get(name) is some(later)
      and later.best_stars >= earlier.best_stars
      and (later.had_hint or not earlier.had_hint)
  }
}

pub fn Progress.new() -> Progress { Progress {} }

pub fn Progress.from_text(text: Str) -> Progress? {
  json.decode_saved<Progress>(text) catch _ { sound_entries(text) }
}

// Reads each entry by itself, so that a damaged one hides no other, even if the whole is no longer
// JSON. An entry is `"label":{…}`, with no braces inside.
fn sound_entries(text: Str) -> Progress? {
  var attempts = Map<Text, Attempt>()
  (closed, some(_)) = text.cut_last('}') else return none
  for piece in closed.split('}') {
    (head, some(fields)) = piece.cut_last('{') else continue
    [.., name, _] = head.split('"').list() else continue
    attempts[name] = json.try_decode<Attempt>("\{{fields}}") else continue
  }

  Progress { attempts }
}

pub fn Progress.attempt(self, date: Date, course: Course) -> Attempt {
  @attempts.get(label(date, course)) else Attempt {}
}

// `seen` is the saved route that the player was looking at. Their tab may have missed another's
// save, so if that's no longer the route, this changes nothing and returns false.
pub fn Progress.record(
  edit self,
  date: Date,
  course: Course,
  seen: [Text],
  attempt: Attempt,
) -> Bool {
  spec earlier = (old self).attempt(date, course)

  // Nobody loses leaps that they weren't shown, and nobody who's up to date is refused.
  claim result == (earlier.route == seen)
  claim if not result { identical(self, old self) }

  claim if result {
    @attempt(date, course).route == attempt.route
      and @attempt(date, course).best_stars == max(earlier.best_stars, attempt.best_stars)
      and @attempt(date, course).had_hint == (earlier.had_hint or attempt.had_hint)
  }

  // Every other day and course keeps its trip, its hint and its stars.
  claim every other_date: Date {
    every other_course: Course {
      (other_date == date and other_course == course)
        or @attempt(other_date, other_course) == (old self).attempt(other_date, other_course)
    }
  }

  saved = @attempt(date, course)
  if saved.route != seen { return false }
  @attempts[label(date, course)] = Attempt {
    route: attempt.route,
    had_hint: saved.had_hint or attempt.had_hint,
    best_stars: max(saved.best_stars, attempt.best_stars),
  }

  true
}

fn label(date: Date, course: Course) -> Text { "{date} {course.name}" }
