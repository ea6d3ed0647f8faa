// What the browser keeps between visits. Only the words of a trip are saved, and they're replayed
// by the rules, so nothing that's stored can put the page in a state that the rules don't allow.
import json { Json }
import time { Date }
import ./daily { Course }
import ./score { StarCount }

// Start over, Play again, Back to par and Use the link each put another route in the trip's place.
// The tab that did it holds this, so that its Undo can bring back the route that was discarded.
pub data UndoChance { name: Text, discarded: List<Text>, replacement: List<Text> }

// What the save keeps of a chance. Any other move clears it, so the tab that holds the chance can
// tell that there's been one, even in another tab, and even if it was then undone.
pub data UndoMark { name: Text, replacement_size: Int }

pub UndoMark is Json { replacement_size as "leaps_kept" }

fn UndoChance.mark(self) -> UndoMark {
  UndoMark { name: @name, replacement_size: @replacement.size }
}

// One puzzle's save. Other files can't write its fields, so no move can leave a mark behind.
pub type Attempt {
  pub readonly route: List<Text> = [],
  pub readonly had_hint: Bool = false,
  pub readonly best_stars: StarCount = 0,
  undo_mark: UndoMark? = none,
} where undo_mark is none or undo_mark?.replacement_size == route.size

// The mark was once saved as "restart". A tab on such a build takes that name beside any leaps for
// damage, so it can't be used again.
pub Attempt is Json {
  is_saved = true
  undo_mark as "rewind"
  removed = ["restart"]
}

pub fn Attempt.new() -> Attempt { Attempt {} }

// Moving the frog ends any tab's chance to undo.
pub fn Attempt.moved_to(self, route: [Text]) -> Attempt {
  Attempt { ..self, route, undo_mark: none }
}

pub fn Attempt.with_hint(self) -> Attempt { Attempt { ..self, had_hint: true } }

// Keeps the best stars, if they're better than these.
pub fn Attempt.with_stars(self, stars: StarCount) -> Attempt {
  Attempt { ..self, best_stars: max(@best_stars, stars) }
}

// This trip, with the best stars of the two, and a hint if either had one.
pub fn Attempt.with_earnings_of(self, other: Attempt) -> Attempt {
  Attempt {
    ..self,
    had_hint: @had_hint or other.had_hint,
    best_stars: max(@best_stars, other.best_stars),
  }
}

// Puts the replacement in the discarded trip's place.
pub fn Attempt.replaced(self, chance: UndoChance) -> Attempt {
  claim result.route == chance.replacement

  // Undo can then bring back exactly what was taken away.
  claim result.restored(chance) == Attempt { ..self, route: chance.discarded, undo_mark: none }

  Attempt { ..self, route: chance.replacement, undo_mark: chance.mark() }
}

// Brings back the discarded trip, or returns none if the frog has moved since.
pub fn Attempt.restored(self, chance: UndoChance) -> Attempt? {
  claim (result is not none) == (@undo_mark?.name == chance.name and @route == chance.replacement)
  claim if result is some(back) {
    back.route == chance.discarded and back.had_hint == @had_hint and back.best_stars == @best_stars
  }

  if @undo_mark != chance.mark() or @route != chance.replacement { return none }
  @moved_to(chance.discarded)
}

// Other files can't write the attempts, so they can take away what was earned only by replacing the
// whole value. That saves.stet never loses any that way is only tested.
pub type Progress { pub readonly attempts: Map<Text, Attempt> = Map() }
  claim every method { forgets_nothing(old self, self) }

pub Progress is Json

// No course of any day has lost a star, or the mark of a hint.
spec fn forgets_nothing(was: Progress, now: Progress) -> Bool {
  every name, earlier in was.attempts {
    now.attempts.get(name) is some(later)
      and later.best_stars >= earlier.best_stars
      and (later.had_hint or not earlier.had_hint)
  }
}

// Every other day and course keeps its trip, its hint and its stars.
spec fn leaves_others_alone(was: Progress, now: Progress, date: Date, course: Course) -> Bool {
  every other_date: Date {
    every other_course: Course {
      (other_date == date and other_course == course)
        or now.attempt(other_date, other_course) == was.attempt(other_date, other_course)
    }
  }
}

pub fn Progress.new(take attempts: Map<Text, Attempt> = Map()) -> Progress { Progress { attempts } }

// Adds the puzzles of an older save, but replaces no trip.
pub fn Progress.add_older(edit self, older: Progress) {
  claim forgets_nothing(older, self)
  claim every name, own in old @attempts { @attempts.get(name)?.route == own.route }

  for name, attempt in older.attempts {
    own = @attempts.get(name) else attempt
    @attempts[name] = own.with_earnings_of(attempt)
  }
}

pub fn Progress.attempt(self, date: Date, course: Course) -> Attempt {
  @attempts.get(label(date, course)) else Attempt {}
}

// `seen` is the saved route that the player was looking at. Their tab may have missed another's
// save, so if that's no longer the route, this changes nothing and returns false.
pub fn Progress.record(
  edit self,
  date: Date,
  course: Course,
  seen: [Text],
  attempt: Attempt,
) -> Bool {
  spec earlier = (old self).attempt(date, course)

  // Nobody loses leaps that they weren't shown, and nobody who's up to date is refused.
  claim result == (earlier.route == seen)
  claim if not result { identical(self, old self) }

  claim if result {
    @attempt(date, course).route == attempt.route
      and @attempt(date, course).undo_mark == attempt.undo_mark
      and @attempt(date, course).best_stars == max(earlier.best_stars, attempt.best_stars)
      and @attempt(date, course).had_hint == (earlier.had_hint or attempt.had_hint)
  }

  claim leaves_others_alone(old self, self, date, course)

  saved = @attempt(date, course)
  if saved.route != seen { return false }
  @attempts[label(date, course)] = attempt.with_earnings_of(saved)
  true
}

// Takes in what the browser now holds for a puzzle. `known` is what it held when this tab last
// looked, which isn't what the tab shows if a save has failed.
pub fn Progress.take_in(edit self, date: Date, course: Course, known: Attempt, found: Attempt) {
  spec earlier = (old self).attempt(date, course)

  // Another tab's move is shown. If there's been none, moves that couldn't be saved stay.
  spec newest = if found.route == known.route and found.undo_mark == known.undo_mark {
    earlier
  } else {
    found
  }

  claim @attempt(date, course).route == newest.route
  claim @attempt(date, course).undo_mark == newest.undo_mark
  claim @attempt(date, course).best_stars == max(earlier.best_stars, found.best_stars)
  claim @attempt(date, course).had_hint == (earlier.had_hint or found.had_hint)
  claim leaves_others_alone(old self, self, date, course)

  own = @attempt(date, course)
  has_moved = found.route != known.route or found.undo_mark != known.undo_mark
  @attempts[label(date, course)] = if has_moved {
    found.with_earnings_of(own)
  } else {
    own.with_earnings_of(found)
  }
}

pub fn label(date: Date, course: Course) -> Text { "{date} {course.name}" }
