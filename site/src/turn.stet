// Saves one move on the trip that's on the screen. game.stet gives each press its turn at this.
import ./board
import ./choice
import ./progress { Attempt }
import ./saves
import ./word_field

// Why a move isn't on show. Either this tab was behind, and has caught up instead of saving, or the
// player opened another puzzle while the move was being saved.
pub type Overtaken = by_another_tab | by_another_puzzle

// A press is dropped if this has gone up since it was made.
pub var cancellations = 0

// Once the player is shown another trip, whatever they pressed on the last one no longer applies.
pub fn cancel_waiting_presses() { @cancellations += 1 }

// Changes the open puzzle's newest attempt, and returns once that's on show.
pub fn save(change: fn(Attempt) -> Attempt?) fails Overtaken {
  (cancellations_before, seen) = (@cancellations, copy board.attempt.route)
  if not await saves.save(choice.date, choice.course, seen, change) {
    cancel_waiting_presses()
    fail Overtaken.by_another_tab
  }

  if @cancellations != cancellations_before { fail Overtaken.by_another_puzzle }
}

// This also empties the word field, except for what's typed while the move is being saved.
pub fn move_frog(change: fn(Attempt) -> Attempt?) fails Overtaken {
  typed = copy word_field.draft
  await save(change)
  word_field.clear(typed)
}
