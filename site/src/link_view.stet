// Sends a spot to a friend, and says what became of a link that was opened.
import icons { Icon }
import ./board
import ./choice
import ./clipboard
import ./game
import ./link { words_for }
import ./opened_link

pub view CopyLink() {
  <button class="ghost copy" title="Send a friend this spot" on.click={copy_link()}>
    <Icon name={icons.link}/>"Copy link"
  </button>
}

fn copy_link() {
  clipboard.write(:link, "{choice.full_address()}&words={words_for(board.trip)}")
}

pub view LinkNotice() {
  <div class="link-notice" role="status" tabindex="-1">
    match opened_link.stage {
      // Another tab may have moved the frog since.
      :used(spot) if spot == board.trip => {
        count = spot.leaps.size
        <p>
          if count == 1 { "This leap" } else { "These {count} leaps" } " came from a link."
        </p>
      }
      :unusable => <p class="unusable">"The link's words couldn't be used."</p>
      :offered => <Offer/>
      else => {}
    }
  </div>
}

view Offer() {
  <div class="offer">
    <p>
      if opened_link.replaces_leaps {
        "You already have a trip here, shown below. Using the link would replace its leaps."
        " Undo can bring your trip back until you leap."
      } else {
        "Your trip has changed in another tab, so the link would now only add leaps."
      }
    </p>
    <button on.click={game.press(:use_link)}>"Use the link"</button>
    <button on.click={opened_link.dismiss()}>"Keep my trip"</button>
  </div>
}
