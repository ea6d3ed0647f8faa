// The clock of the leap that's being shown. The leap itself has already been made and saved.
import ./motion

// How far the latest leap has played, or none if the frog is at rest.
pub var progress: F64? = none

pub live is_airborne = @progress is some(so_far) and motion.flown(so_far) < 1.0

pub action play() {
  restart if running

  if Window.matches_media("(prefers-reduced-motion: reduce)") {
    @progress = motion.still
    await sleep(2s)
  } else {
    await run_frames()
  }

  @progress = none
}

pub fn cut_short() {
  play.stop()
  @progress = none
}

fn run_frames() {
  @progress = 0.0
  started = await Window.next_frame()
  loop {
    so_far = (await Window.next_frame() - started) / 1000.0 / motion.leap_seconds
    if so_far >= 1.0 { return }
    @progress = so_far
  }
}
