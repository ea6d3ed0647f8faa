// Keeps a report on the trip that's on the screen, unless the player has switched that off.
import storage
import worker
import ./game
import ./report { Report }
import ./saves

live setting = storage.slot("lookout", true)
pub live is_on = @setting.value

pub fn toggle() { @setting.set(not @is_on) }

var latest: Report? = none

// This is none while the lookout is off, or is still looking.
pub live current: Report? = if @is_on and @latest is some(made) and is_up_to_date(made) {
  made
} else {
  none
}

fn is_up_to_date(made: Report) -> Bool {
  made.trip == game.trip and made.daily == game.puzzle_of_day
}

task keep_watch {
  run while @is_on and saves.has_read_open_day
  restart on game.puzzle_of_day, game.trip

  // If the worker can't be loaded, as when the network has gone, the page does the work itself.
  (daily, trip) = (copy game.puzzle_of_day, copy game.trip)
  @latest = await worker.run(() => Report(daily, trip)) else Report(daily, trip)
}
