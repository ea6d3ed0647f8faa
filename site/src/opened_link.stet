// The life of a link that the page was opened by, from top to bottom.
import ./board
import ./choice
import ./link { keeps_own_leaps, spot_for }
import ./trip { Trip }
import ./turn
import ./undo

// An opening link is used, is found unusable, or is offered if it would take away any of the
// player's own leaps. Its words stay in the address just while it's opening or offered.
pub type Stage = no_link | opening | offered | used(spot: Trip) | unusable

pub var stage = Stage.no_link
live spot = spot_for(board.puzzle_of_day.puzzle, choice.link_words)
pub live replaces_leaps = @spot is some(spot) and not keeps_own_leaps(spot, board.trip)

task watch_address {
  run while @stage is :no_link and not choice.link_words.is_empty()

  @stage = :opening
}

// game.stet gives this a turn once the day's saves have been read.
pub fn open() {
  linked = @spot else return end_as(:unusable)
  route = linked.route()

  // The player hasn't been shown their own trip yet, so none of its leaps may be saved over.
  while @stage is :opening and not @replaces_leaps {
    // If the frog is already there, a tab whose Undo could bring a trip back still can.
    await turn.move_frog(newest => if newest.route == route {
      newest
    } else {
      newest.moved_to(route)
    }) catch overtaken {
      // If another tab saved first, this one has caught up, and looks again without a word.
      if @stage is :opening { continue }
      fail overtaken
    }

    end_as(:used(linked))
  }

  if @stage is :opening { @stage = :offered }
}

// Another tab may change the trip while a link is on offer. The link still waits for this, since
// using it unasked would move the other tab's frog, and end its chance to undo Start over.
pub fn accept() {
  linked = @spot else return
  await undo.replace_trip(linked.route())
  end_as(:used(linked))
}

// There's nothing left to ask once another tab has put the frog on the link's spot.
task settle_offer {
  run while @stage is :offered and @spot == board.trip

  end_as(:used(board.trip))
}

// Turns down any offer, and takes away what the page says about the link.
pub fn dismiss() { end_as(:no_link) }

fn end_as(last: Stage) {
  choice.drop_link_words()
  @stage = last
}
