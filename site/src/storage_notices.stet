// What the page says when the browser's storage fails or is slow.
import ./game
import ./saves

var is_stalled = false

task watch_for_stall {
  restart on game.is_waiting

  @is_stalled = false
  if not game.is_waiting { return }
  await sleep(3s)
  @is_stalled = true
}

pub view StorageNotices() {
  if saves.has_failed {
    <p class="unsaved" role="alert">
      "The game can't save in this browser. You can still play, but new leaps will be lost when you leave."
    </p>
  }
  if @is_stalled {
    <p class="stalled" role="alert">
      "The game is waiting for the browser's storage. A reload may help."
    </p>
  }
}
