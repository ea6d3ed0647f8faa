// The clock of the leap that's being shown. The leap itself has already been made and saved.
import ./board
import ./motion
import ./sound
import ./trip { Trip }

// How far the latest leap has played, or none if the frog is at rest.
var played: F64? = none

pub live is_airborne = @played is some(so_far) and motion.flown(so_far) < 1.0

// With reduced motion a leap takes just as long, but only one moment of it is drawn.
var is_still = false
pub live progress = @played.map(so_far => if @is_still { motion.still } else { so_far })

// The route that the leap is the end of.
var route: List<Text> = []

task stop_if_another_tab_moves {
  run while play.running and @route != board.attempt.route

  cut_short()
}

// Shows the trip's latest leap.
pub action play(trip: Trip) {
  restart if running

  @route = trip.route()

  // On a small screen, the player may have scrolled down to the keys.
  Window.scroll_into_view("pond")
  sound.spring(trip.leaps.size)
  @is_still = Window.matches_media("(prefers-reduced-motion: reduce)")
  await run_frames(0.0, motion.landing)
  if trip.is_complete() { sound.celebrate() }
  await run_frames(motion.landing, 1.0)
  @played = none
}

pub fn cut_short() {
  play.stop()
  @played = none
}

fn run_frames(from: F64, to: F64) {
  @played = from
  started = await Window.next_frame()
  loop {
    so_far = from + (await Window.next_frame() - started) / 1000.0 / motion.leap_seconds
    if so_far >= to { return }
    @played = so_far
  }
}
