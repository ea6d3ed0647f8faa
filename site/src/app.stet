import widgets/tabs { Panel }
import widgets/toasts { ToastList }
import ./choice
import ./controls { Controls }
import ./flight
import ./game
import ./homecoming { Homecoming }
import ./logbook { Logbook }
import ./masthead { Masthead }
import ./pond { Pond }

view Page() {
  <main on.keydown={type_anywhere(event)}>
    <Masthead/>
    <Panel id="courses" class="board">
      <Pond
        course={choice.course}
        trip={game.trip}
        outcome={game.outcome}
        progress={flight.progress}
      />
      if game.trip.is_complete() { <Homecoming/> } else { <Controls/> }
      <Logbook title="Your trip" trip={game.trip}/>
    </Panel>
    <ToastList/>
  </main>
}

// A letter goes into the word wherever the focus is, so nobody has to click the field again.
fn type_anywhere(event: KeyEvent) {
  if event.in_text_field or event.ctrl or event.alt or event.meta or not game.is_choosing { return }
  match event.key.lower_ascii().bytes {
    [letter] if letter is 'a'..='z' => game.type_letter(letter)
    _ if event.key == "Backspace" => game.erase_letter()
    else => return
  }

  event.prevent_default()
  Window.focus("word")
}
