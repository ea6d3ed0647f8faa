// What the browser keeps between visits. Only the words of a trip are saved, and they're replayed
// by the rules, so nothing that's stored can put the page in a state that the rules don't allow.
import json { Json }
import time { Date }
import ./daily { Course }
import ./score { StarCount }

pub data Attempt { route: List<Text> = [], had_hint: Bool = false, best_stars: StarCount = 0 }
pub Attempt is Json

pub data Progress { attempts: Map<Text, Attempt> = Map() }
pub Progress is Json

pub fn Progress.attempt(self, date: Date, course: Course) -> Attempt {
  @attempts.get(label(date, course)) else Attempt {}
}

pub fn Progress.record(edit self, date: Date, course: Course, attempt: Attempt) {
  @attempts[label(date, course)] = attempt
}

fn label(date: Date, course: Course) -> Text { "{date} {course.name}" }
