// The state of the game, and the things that a player can do to it.
import page
import time { Date }
import widgets/toasts
import ./board
import ./choice
import ./daily { Course }
import ./flight
import ./hint { Hint, first_hint }
import ./link { keeps_own_leaps, spot_for }
import ./lookout
import ./progress { Attempt, UndoChance }
import ./saves
import ./score { Score }
import ./trip { Trip }
import ./word_field

// This stands aside for each move, and looks again after it.
task keep_up_with_saves {
  run while not make.running
  restart on choice.date, saves.outside_changes

  await saves.catch_up()
}

// A hint is kept with the trip that it was for, and shows only while the frog is there.
var latest_hint: (Trip, Hint)? = none

pub live current_hint: Hint? = if @latest_hint is some((asked_at, given))
    and asked_at == board.trip {
  given
} else {
  none
}

pub live can_hint =
  board.is_choosing and (@current_hint is none or @current_hint?.fuller() is not none)

// What this tab's latest Start over, Play again, Back to par or Use the link took away.
var undo_chance: UndoChance? = none
pub live can_restore = @undo_chance is some(chance) and board.attempt.restored(chance) is not none

// What became of the link that the page was opened by. It's only offered if it would have taken
// away some of the player's own leaps as it opened.
pub type LinkNews = used(Trip) | unusable | offered

pub var link_news: LinkNews? = none
live linked_spot = spot_for(board.puzzle_of_day.puzzle, choice.link_words)
live is_opening_link = not choice.link_words.is_empty() and @link_news is none

task watch_for_link {
  run while @is_opening_link and saves.has_read_open_day

  make(:open_link, @scene)
}

// Another tab may change the trip while a link is on offer. The link isn't then used unasked, since
// that would move the other tab's frog, and end its chance to undo Start over.
pub live link_replaces_leaps = @linked_spot is some(spot) and not keeps_own_leaps(spot, board.trip)

// There's nothing left to ask once another tab has put the frog on the link's spot.
task settle_link {
  run while @link_news is :offered and @linked_spot == board.trip

  choice.drop_link_words()
  @link_news = :used(board.trip)
}

pub live is_board_ready = saves.has_read_open_day and not @is_opening_link

// Storage is all that the board or a move ever waits for.
pub live is_waiting = not @is_board_ready or make.running

pub fn open(date: Date, course: Course) {
  if (date, course) == (choice.date, choice.course) { return }
  flight.cut_short()
  word_field.set_draft("")
  @undo_chance = none
  @link_news = none
  @scene += 1
  choice.open(date, course)
}

type Move = leap | hint | undo | start_over | back_to_par | open_link | use_link

// This goes up when the player is shown another trip than the one that they were playing.
var scene = 0

pub fn leap() { make(:leap, @scene) }

pub fn ask_for_hint() { make(:hint, @scene) }

pub fn undo() { make(:undo, @scene) }

pub fn start_over() { make(:start_over, @scene) }

pub fn go_back_to_par() { make(:back_to_par, @scene) }

pub fn use_link() { make(:use_link, @scene) }

// A move shows once it's been saved, which takes a moment. One that's pressed meanwhile waits its
// turn, and may no longer apply by then.
action make(move: Move, pressed_in: Int) {
  queue if running

  if pressed_in != @scene { return }
  made = board.trip.leaps.size
  match move {
    // Otherwise a double press would also take the leap home, before this one had been seen.
    :leap if not flight.is_airborne => await take_leap()
    :hint if @can_hint => await give_hint()
    :undo if @can_restore and @undo_chance is some(chance) => await restore(chance)
    :undo if made > 0 and not board.trip.is_complete() => await take_back()
    :start_over if made > 0 => await rewind_to(0)
    :back_to_par if lookout.can_go_back_to_par => await rewind_to(lookout.leaps_kept_for_par())
    :open_link => await open_link()
    :use_link if @linked_spot is some(spot) => await use_link_to(spot)
    else => {}
  }
}

fn take_leap() {
  further = board.trip.after(word_field.target) else {
    word_field.mark_refused()
    return
  }

  // The stars are counted from the newest attempt, which has any hint that another tab has had.
  par = board.puzzle_of_day.par()
  is_shown = await save_move(latest => {
    score = Score { spent: further.letters_spent(), par, had_hint: latest.had_hint }
    moved = latest.moved_to(further.route())
    if further.is_complete() { moved.with_stars(score.stars()) } else { moved }
  })

  if is_shown { flight.play(further) }
}

fn give_hint() {
  given = @current_hint?.fuller() else first_hint(board.puzzle_of_day, board.trip)

  // A free hint is saved too, since that's how a tab finds that it's behind.
  is_shown = await save(latest => if given.costs_a_star() { latest.with_hint() } else { latest })
  if is_shown { @latest_hint = (board.trip, given) }
}

fn take_back() {
  flight.cut_short()
  route: List<Text> = board.trip.route()[..board.trip.leaps.size - 1]
  _ = await save_move(latest => latest.moved_to(route))
}

fn rewind_to(leaps_kept: Int) {
  _ = await replace_trip(copy board.trip.route()[..leaps_kept])
}

fn use_link_to(spot: Trip) {
  if await replace_trip(spot.route()) { @link_news = :used(spot) }
}

// Undo can then bring back the whole trip. Returns whether the replacement is now on show.
fn replace_trip(replacement: List<Text>) -> Bool {
  flight.cut_short()
  chance = UndoChance { name: page.uuid(), discarded: board.trip.route(), replacement }
  @undo_chance = chance
  await save_move(latest => latest.replaced(chance))
}

fn restore(chance: UndoChance) { _ = await save_move(latest => latest.restored(chance)) }

fn open_link() {
  spot = @linked_spot else {
    choice.drop_link_words()
    @link_news = :unusable
    return
  }

  // The player hasn't been shown their own trip yet, so none of its leaps may be saved over. If
  // another tab saves first, this one catches up, and looks again.
  while @is_opening_link and not @link_replaces_leaps { await go_to(spot) }
  if @is_opening_link { @link_news = :offered }
}

fn go_to(spot: Trip) {
  // If the frog is already there, a tab whose Undo could bring a trip back still can.
  route = spot.route()
  is_shown =
    await save_move(latest => if latest.route == route { latest } else { latest.moved_to(route) })

  if is_shown { @link_news = :used(spot) }
}

pub fn dismiss_link() {
  choice.drop_link_words()
  @link_news = none
}

// Moving the frog dismisses any link, and empties the word field, except for what was typed while
// that was being saved.
fn save_move(change: fn(Attempt) -> Attempt?) -> Bool {
  typed = copy word_field.draft
  is_shown = await save(change)
  if is_shown {
    dismiss_link()
    word_field.clear(typed)
  }

  is_shown
}

// Returns whether the change is now on show. It isn't if this tab was behind and has caught up
// instead, or if another puzzle has been opened meanwhile.
fn save(change: fn(Attempt) -> Attempt?) -> Bool {
  (begun_in, seen) = (@scene, copy board.attempt.route)
  if not await saves.save(choice.date, choice.course, seen, change) {
    @scene += 1

    // While a link opens, no trip has been shown yet.
    if not @is_opening_link {
      toasts.show("This trip had changed in another tab. Here's how it stands now.")
    }
  }

  @scene == begun_in
}
