// The clock of the leap that's being shown. The leap itself has already been made and saved.
import ./motion
import ./sound

// How far the latest leap has played, or none if the frog is at rest.
var played: F64? = none

pub live is_airborne = @played is some(so_far) and motion.flown(so_far) < 1.0

// With reduced motion a leap takes just as long, but only one moment of it is drawn.
var is_still = false
pub live progress = @played.map(so_far => if @is_still { motion.still } else { so_far })

pub action play(height: Int, is_homecoming: Bool) {
  restart if running

  // On a small screen, the player may have scrolled down to the keys.
  Window.scroll_into_view("pond")
  sound.spring(height)
  @is_still = Window.matches_media("(prefers-reduced-motion: reduce)")
  await run_frames(0.0, motion.landing)
  if is_homecoming { sound.celebrate() }
  await run_frames(motion.landing, 1.0)
  @played = none
}

pub fn cut_short() {
  play.stop()
  @played = none
}

fn run_frames(from: F64, to: F64) {
  @played = from
  started = await Window.next_frame()
  loop {
    so_far = from + (await Window.next_frame() - started) / 1000.0 / motion.leap_seconds
    if so_far >= to { return }
    @played = so_far
  }
}
