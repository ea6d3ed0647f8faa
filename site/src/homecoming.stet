// What takes the controls' place once the trip is complete.
import icons { Icon }
import ./board
import ./choice
import ./clipboard
import ./daily { Course }
import ./flight
import ./game
import ./lookout
import ./lookout_view { BackToPar }
import ./score { share_text }
import ./wording { capitals }

pub view Homecoming() {
  <section class="homecoming" aria-label="Your result">
    if flight.is_airborne { <h2 class="muted">"Heading home…"</h2> } else { <Result/> }
  </section>
}

view Result() {
  live score = board.current_score
  live route = [board.trip.puzzle.home] + board.puzzle_of_day.route

  // Only a landing moves the focus here, so that the keyboard can page through finished days.
  <h2 tabindex="-1" autofocus={flight.progress is not none}>"Home again!"</h2>
  <ul class="awards">
    <Award is_earned={true}>"{board.trip.leaps.size} leaps, each higher than the last"</Award>
    <Award is_earned={@score.is_within_par()}>
      "{@score.spent} letters spent, and par is {@score.par}"
    </Award>
    <Award is_earned={not @score.had_hint}>
      if @score.had_hint { "With a hint" } else { "Without a hint" }
    </Award>
  </ul>
  <div class="choices">
    <OnwardButton/>
    <button on.click={copy_result()}><Icon name={icons.share_2}/>"Copy result"</button>
    <button on.click={game.press(:start_over)}><Icon name={icons.rotate_ccw}/>"Play again"</button>
    if lookout.can_go_back_to_par { <BackToPar class="back"/> }
  </div>
  <details>
    <summary>"See the route that set par"</summary>
    <p class="par-route">{@route.map(word => capitals(word)).join(" → ")}</p>
  </details>
}

view Award(is_earned: Bool, children: view()) {
  <li class.earned={is_earned}>
    <span
      class="star"
      role="img"
      aria-label={if is_earned { "Star earned" } else { "Star missed" }}
    >
      <Icon name={icons.star}/>
    </span>
    children()
  </li>
}

// Leads to a course that hasn't been finished on this day, or else to the day before.
view OnwardButton() {
  if Course.all.first_where(course => board.best_stars(course) == 0) is some(course) {
    <button class="primary" on.click={game.open(choice.date, course)}>
      "Try the {course.title}"<Icon name={icons.arrow_right}/>
    </button>
  } else if choice.date.plus_days(-1) is some(day) {
    <button class="primary" on.click={game.open(day, :hop)}>"Play the day before"</button>
  }
}

fn copy_result() {
  summary = share_text(choice.date, choice.course, board.trip, board.current_score)
  clipboard.write(:result, "{summary}\n{choice.full_address()}")
}
