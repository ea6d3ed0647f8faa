import ./controls { Controls }
import ./flight
import ./game
import ./logbook { Logbook }
import ./pond { Pond }

view Page() {
  <main>
    <header><h1>"Ever Higher Leaps"</h1></header>
    <div class="board">
      <Pond
        course={game.course}
        trip={game.trip}
        outcome={game.outcome}
        progress={flight.progress}
      />
      if game.trip.is_complete() { <h2>"Home again!"</h2> } else { <Controls/> }
      <Logbook trip={game.trip}/>
    </div>
  </main>
}
