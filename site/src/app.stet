import widgets/tabs { Panel }
import widgets/toasts { ToastList }
import ./choice
import ./controls { Controls }
import ./flight
import ./game
import ./homecoming { Homecoming }
import ./logbook { Logbook }
import ./masthead { Masthead }
import ./pond { Pond }

view Page() {
  <main>
    <Masthead/>
    <Panel id="courses" class="board">
      <Pond
        course={choice.course}
        trip={game.trip}
        outcome={game.outcome}
        progress={flight.progress}
      />
      if game.trip.is_complete() { <Homecoming/> } else { <Controls/> }
      <Logbook title="Your trip" trip={game.trip}/>
    </Panel>
    <ToastList/>
  </main>
}
