import widgets/tabs { Panel }
import ./choice
import ./controls { Controls }
import ./flight
import ./game
import ./logbook { Logbook }
import ./masthead { Masthead }
import ./pond { Pond }

view Page() {
  <main>
    <Masthead/>
    <Panel id="courses" class="board">
      <Pond
        course={choice.course}
        trip={game.trip}
        outcome={game.outcome}
        progress={flight.progress}
      />
      if game.trip.is_complete() { <h2>"Home again!"</h2> } else { <Controls/> }
      <Logbook trip={game.trip}/>
    </Panel>
  </main>
}
