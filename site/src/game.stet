// The state of the game, and the things that a player can do to it.
import time { Date }
import widgets/toasts
import ./board
import ./choice
import ./daily { Course }
import ./flight
import ./hinting
import ./link { keeps_own_leaps, spot_for }
import ./lookout
import ./saves
import ./score { Score }
import ./trip { Trip }
import ./turn
import ./undo
import ./word_field

// This stands aside for each move, and looks again after it.
task keep_up_with_saves {
  run while not take_turn.running
  restart on choice.date, saves.outside_changes

  await saves.catch_up()
}

// What became of the link that the page was opened by. It's only offered if it would have taken
// away some of the player's own leaps as it opened.
pub type LinkNews = used(Trip) | unusable | offered

pub var link_news: LinkNews? = none
live linked_spot = spot_for(board.puzzle_of_day.puzzle, choice.link_words)
live is_opening_link = not choice.link_words.is_empty() and @link_news is none

task watch_for_link {
  run while @is_opening_link and saves.has_read_open_day

  press(:open_link)
}

// Another tab may change the trip while a link is on offer. The link isn't then used unasked, since
// that would move the other tab's frog, and end its chance to undo Start over.
pub live link_replaces_leaps = @linked_spot is some(spot) and not keeps_own_leaps(spot, board.trip)

// There's nothing left to ask once another tab has put the frog on the link's spot.
task settle_link {
  run while @link_news is :offered and @linked_spot == board.trip

  choice.drop_link_words()
  @link_news = :used(board.trip)
}

pub live is_board_ready = saves.has_read_open_day and not @is_opening_link

// Storage is all that the board or a move ever waits for.
pub live is_waiting = not @is_board_ready or take_turn.running

pub fn open(date: Date, course: Course) {
  if (date, course) == (choice.date, choice.course) { return }
  flight.cut_short()
  word_field.set_draft("")
  undo.end_chance()
  @link_news = none
  turn.cancel_waiting_presses()
  choice.open(date, course)
}

// Nobody presses `open_link`, but it waits its turn like the rest.
pub type Press = leap | undo | start_over | back_to_par | hint | open_link | use_link

pub fn press(pressed: Press) { take_turn(pressed, turn.cancellations) }

// A move shows once it's been saved, which takes a moment. One that's pressed meanwhile waits its
// turn, and may no longer apply by then.
action take_turn(pressed: Press, cancellations_then: Int) {
  queue if running

  if turn.cancellations != cancellations_then { return }
  await carry_out(pressed) catch overtaken {
    if overtaken is :by_another_tab {
      toasts.show("This trip had changed in another tab. Here's how it stands now.")
    }
  }
}

fn carry_out(pressed: Press) {
  match pressed {
    :hint => if hinting.can_give { await hinting.give() }
    :open_link => await open_link()
    :use_link => if @linked_spot is some(spot) { await use_link_to(spot) }
    else => if await play(pressed) { dismiss_link() }
  }
}

// Returns whether the frog moved.
fn play(pressed: Press) -> Bool {
  match pressed {
    // Otherwise a double press would also take the leap home, before this one had been seen.
    :leap if not flight.is_airborne => return await take_leap()
    :undo if undo.is_possible => await undo.go_back()
    :start_over if not board.trip.leaps.is_empty() => await undo.replace_trip([])
    :back_to_par if lookout.can_go_back_to_par =>
      await undo.replace_trip(lookout.route_back_to_par())
    else => return false
  }

  true
}

// Returns false if the word is refused.
fn take_leap() -> Bool {
  further = board.trip.after(word_field.target) else {
    word_field.mark_refused()
    return false
  }

  // The stars are counted from the newest attempt, which has any hint that another tab has had.
  par = board.puzzle_of_day.par()
  await turn.move_frog(newest => {
    score = Score { spent: further.letters_spent(), par, had_hint: newest.had_hint }
    moved = newest.moved_to(further.route())
    if further.is_complete() { moved.with_stars(score.stars()) } else { moved }
  })

  flight.play(further)
  true
}

fn use_link_to(spot: Trip) {
  await undo.replace_trip(spot.route())
  choice.drop_link_words()
  @link_news = :used(spot)
}

fn open_link() {
  spot = @linked_spot else {
    choice.drop_link_words()
    @link_news = :unusable
    return
  }

  // The player hasn't been shown their own trip yet, so none of its leaps may be saved over. If
  // another tab saves first, this one catches up, and looks again.
  while @is_opening_link and not @link_replaces_leaps {
    await go_to(spot) catch overtaken {
      if not @is_opening_link { fail overtaken }
    }
  }

  if @is_opening_link { @link_news = :offered }
}

fn go_to(spot: Trip) {
  // If the frog is already there, a tab whose Undo could bring a trip back still can.
  route = spot.route()
  await turn.move_frog(newest => if newest.route == route {
    newest
  } else {
    newest.moved_to(route)
  })

  choice.drop_link_words()
  @link_news = :used(spot)
}

pub fn dismiss_link() {
  choice.drop_link_words()
  @link_news = none
}
