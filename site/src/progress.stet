// What the browser keeps between visits. Only the words of a trip are saved, and they're replayed
// by the rules, so nothing that's stored can put the page in a state that the rules don't allow.
import json { Json }
import time { Date }
import ./daily { Course }
import ./score { StarCount }

pub data Attempt { route: List<Text> = [], had_hint: Bool = false, best_stars: StarCount = 0 }
pub Attempt is Json

pub data Progress { attempts: Map<Text, Attempt> = Map() }
pub Progress is Json

pub fn Progress.attempt(self, date: Date, course: Course) -> Attempt {
  @attempts.get(label(date, course)) else Attempt {}
}

// A tab that has been asleep may be behind, so what it saves is merged with what's there.
pub fn Progress.record(edit self, date: Date, course: Course, attempt: Attempt) {
  spec earlier = (old self).attempt(date, course)
  claim @attempt(date, course).route == attempt.route
  claim @attempt(date, course).best_stars == max(earlier.best_stars, attempt.best_stars)
  claim @attempt(date, course).had_hint == (earlier.had_hint or attempt.had_hint)

  saved = @attempt(date, course)
  @attempts[label(date, course)] = Attempt {
    route: attempt.route,
    had_hint: saved.had_hint or attempt.had_hint,
    best_stars: max(saved.best_stars, attempt.best_stars),
  }
}

fn label(date: Date, course: Course) -> Text { "{date} {course.name}" }
