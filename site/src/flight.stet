// The clock of the leap that's being shown. The leap itself has already been made and saved.
import ./motion
import ./sound

// How far the latest leap has played, or none if the frog is at rest.
pub var progress: F64? = none

pub live is_airborne = @progress is some(so_far) and motion.flown(so_far) < 1.0

pub action play(height: Int, is_homecoming: Bool) {
  restart if running

  // On a small screen, the player may have scrolled down to the keys.
  Window.scroll_into_view("pond")
  sound.spring(height)
  is_still = Window.matches_media("(prefers-reduced-motion: reduce)")
  if not is_still { await run_frames(0.0, motion.landing) }
  if is_homecoming { sound.celebrate() }
  if is_still {
    @progress = motion.still
    await sleep(2s)
  } else {
    await run_frames(motion.landing, 1.0)
  }

  @progress = none
}

pub fn cut_short() {
  play.stop()
  @progress = none
}

fn run_frames(from: F64, to: F64) {
  @progress = from
  started = await Window.next_frame()
  loop {
    so_far = from + (await Window.next_frame() - started) / 1000.0 / motion.leap_seconds
    if so_far >= to { return }
    @progress = so_far
  }
}
