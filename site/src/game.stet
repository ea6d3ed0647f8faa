// Takes the player's presses in turn, and opens other puzzles.
import time { Date }
import widgets/toasts
import ./board
import ./choice
import ./daily { Course }
import ./flight
import ./hinting
import ./lookout
import ./opened_link
import ./saves
import ./score { Score }
import ./turn
import ./undo
import ./word_field

// This stands aside for each move, and looks again after it.
task keep_up_with_saves {
  run while not take_turn.running
  restart on choice.date, saves.outside_changes

  await saves.catch_up()
}

task give_link_its_turn {
  run while opened_link.stage is :opening and saves.has_read_open_day

  press(:open_link)
}

pub live is_board_ready = saves.has_read_open_day and opened_link.stage is not :opening

// Storage is all that the board or a move ever waits for.
pub live is_waiting = not @is_board_ready or take_turn.running

pub fn open(date: Date, course: Course) {
  if (date, course) == (choice.date, choice.course) { return }
  flight.cut_short()
  word_field.set_draft("")
  undo.end_chance()
  opened_link.dismiss()
  turn.cancel_waiting_presses()
  choice.open(date, course)
}

// Nobody presses `open_link`, but it waits its turn like the rest.
pub type Press = leap | undo | start_over | back_to_par | hint | open_link | use_link

pub fn press(pressed: Press) { take_turn(pressed, turn.cancellations) }

// A move shows once it's been saved, which takes a moment. One that's pressed meanwhile waits its
// turn, and may no longer apply by then.
action take_turn(pressed: Press, cancellations_then: Int) {
  queue if running

  if turn.cancellations != cancellations_then { return }
  await carry_out(pressed) catch overtaken {
    if overtaken is :by_another_tab {
      toasts.show("This trip had changed in another tab. Here's how it stands now.")
    }
  }
}

fn carry_out(pressed: Press) {
  match pressed {
    :hint => if hinting.can_give { await hinting.give() }
    :open_link => await opened_link.open()
    :use_link => await opened_link.accept()
    else => if await play(pressed) { opened_link.dismiss() }
  }
}

// Returns whether the frog moved.
fn play(pressed: Press) -> Bool {
  match pressed {
    // Otherwise a double press would also take the leap home, before this one had been seen.
    :leap if not flight.is_airborne => return await take_leap()
    :undo if undo.is_possible => await undo.go_back()
    :start_over if not board.trip.leaps.is_empty() => await undo.replace_trip([])
    :back_to_par if lookout.can_go_back_to_par =>
      await undo.replace_trip(lookout.route_back_to_par())
    else => return false
  }

  true
}

// Returns false if the word is refused.
fn take_leap() -> Bool {
  further = board.trip.after(word_field.target) else {
    word_field.mark_refused()
    return false
  }

  // The stars are counted from the newest attempt, which has any hint that another tab has had.
  par = board.puzzle_of_day.par()
  await turn.move_frog(newest => {
    score = Score { spent: further.letters_spent(), par, had_hint: newest.had_hint }
    moved = newest.moved_to(further.route())
    if further.is_complete() { moved.with_stars(score.stars()) } else { moved }
  })

  flight.play(further)
  true
}
