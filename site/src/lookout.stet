// Keeps a report on the trip that's on the screen, unless the player has switched that off.
import storage
import worker
import ./game
import ./report { Report }
import ./saves

live setting = storage.slot("lookout", true)
pub live is_on = @setting.value

pub fn toggle() { @setting.set(not @is_on) }

var latest: Report? = none

// This is none while the lookout is off, or is still looking.
pub live current: Report? = if @is_on and @latest is some(made) and is_up_to_date(made) {
  made
} else {
  none
}

fn is_up_to_date(made: Report) -> Bool {
  made.trip == game.trip and made.daily == game.puzzle_of_day
}

live is_watching = @is_on and saves.has_read_open_day
var is_worker_loading = false

task keep_watch {
  run while @is_watching
  restart on game.puzzle_of_day, game.trip

  // An empty job comes first, to tell a stalled download from a long search.
  @is_worker_loading = true
  has_worker = await worker.run(() => true) else false
  @is_worker_loading = false

  // If the worker can't be loaded, as when the network has gone, the page does the work itself.
  (daily, trip) = (copy game.puzzle_of_day, copy game.trip)
  made = if has_worker { await worker.run(() => Report(daily, trip)) } else { none }
  @latest = made else Report(daily, trip)
}

// The page also does the work if the worker is late. The download goes on meanwhile.
task stand_in_for_worker {
  run while @is_watching and @is_worker_loading
  restart on game.puzzle_of_day, game.trip

  await sleep(3s)
  @latest = Report(game.puzzle_of_day, game.trip)
}
