// Keeps a report on the trip that's on the screen, unless the player has switched that off.
import storage
import worker
import ./board
import ./prospect { leaps_to_keep }
import ./report { Report }
import ./saves

live setting = storage.slot("lookout", true)
pub live is_on = @setting.value

pub fn toggle() { @setting.set(not @is_on) }

var latest: Report? = none

// This is none while the lookout is off, or is still looking.
pub live current: Report? = if @is_on and @latest is some(made) and is_up_to_date(made) {
  made
} else {
  none
}

fn is_up_to_date(made: Report) -> Bool {
  made.trip == board.trip and made.daily == board.puzzle_of_day
}

// A result is known to be over par without waiting for a report.
pub live can_go_back_to_par = if board.trip.is_complete() {
  @is_on and not board.current_score.is_within_par()
} else {
  @current?.leaps_kept is not none
}

// What Back to par keeps of the trip. If there's no report yet, the page searches for that.
pub fn route_back_to_par() -> List<Text> {
  kept = @current?.leaps_kept else leaps_to_keep(board.puzzle_of_day, board.trip)
  board.trip.route()[..kept]
}

live is_watching = @is_on and saves.has_read_open_day

task keep_watch {
  run while @is_watching
  restart on board.puzzle_of_day, board.trip

  // An empty job comes first, to tell a stalled download from a long search. It isn't raced against
  // the clock, since losing would stop the download.
  stand_in(after: 3s)
  has_worker = await worker.run(() => true) else false
  stand_in.stop()

  (daily, trip) = (copy board.puzzle_of_day, copy board.trip)
  made = if has_worker { await worker.run(() => Report(daily, trip)) } else { none }
  if made is none { stand_in(after: 0s) } else { @latest = made }
}

// The page does the job of a worker that's late or can't be loaded, and may pause for it.
action stand_in(after: Duration) {
  restart if running

  await sleep(after)
  if @is_watching { @latest = Report(board.puzzle_of_day, board.trip) }
}
