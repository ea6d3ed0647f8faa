// Sends a spot to a friend.
import icons { Icon }
import widgets/toasts
import ./choice
import ./game
import ./link { words_for }

pub view CopyLink() {
  <button class="ghost copy" title="Send a friend this spot" on.click={copy_link()}>
    <Icon name={icons.link}/>"Copy link"
  </button>
}

action copy_link() {
  skip if running

  if await Clipboard.write("{choice.full_address()}&words={words_for(game.trip)}") {
    toasts.show("Link copied. It gives away your words so far.", kind: :success)
  } else {
    toasts.show("This browser wouldn't copy the link.", kind: :error)
  }
}
