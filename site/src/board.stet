// The puzzle and the trip that are on the screen. It's all worked out from the choice and the
// saves.
import ./choice
import ./daily { Course, daily }
import ./saves
import ./score { Score, StarCount }
import ./trip { replay }

pub live puzzle_of_day = daily(choice.date, choice.course)
pub live attempt = saves.progress.attempt(choice.date, choice.course)
pub live trip = replay(@puzzle_of_day.puzzle, @attempt.route)

// The last leap can only go home, so nobody has to type that.
pub live is_choosing = @trip.next_height() < @trip.puzzle.leap_count

pub live current_score = Score {
  spent: @trip.letters_spent(),
  par: @puzzle_of_day.par(),
  had_hint: @attempt.had_hint,
}

// The most stars that this course has earned on the day that's open.
pub fn best_stars(course: Course) -> StarCount {
  saves.progress.attempt(choice.date, course).best_stars
}
