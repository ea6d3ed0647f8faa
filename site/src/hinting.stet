// The hint that's on show, and asking for more of it.
import ./board
import ./hint { Hint, first_hint }
import ./trip { Trip }
import ./turn

// A hint is kept with the trip that it was for, and shows only while the frog is there.
var latest: (Trip, Hint)? = none

pub live current: Hint? = if @latest is some((asked_at, given)) and asked_at == board.trip {
  given
} else {
  none
}

pub live can_give = board.is_choosing and (@current is none or @current?.fuller() is not none)

pub fn give() {
  given = @current?.fuller() else first_hint(board.puzzle_of_day, board.trip)

  // A free hint is saved too, since that's how a tab finds that it's behind.
  await turn.save(newest => if given.costs_a_star() { newest.with_hint() } else { newest })
  @latest = (board.trip, given)
}
