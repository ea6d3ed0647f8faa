import widgets/tabs { Panel }
import widgets/toasts { ToastList }
import ./board
import ./choice
import ./controls { Controls }
import ./disk { BrowserDisk, Disk }
import ./flight
import ./game
import ./homecoming { Homecoming }
import ./link_view { LinkNotice }
import ./logbook { Logbook }
import ./masthead { Masthead }
import ./pond { Pond }
import ./saves

with Disk = BrowserDisk {}

view Page() {
  <main on.keydown={type_anywhere(event)}>
    <Masthead/>
    if saves.has_failed {
      <p class="unsaved" role="alert">
        "The game can't save in this browser. You can still play, but new leaps will be lost when you leave."
      </p>
    }
    if game.is_stalled {
      <p class="stalled" role="alert">
        "The game is waiting for the browser's storage. A reload may help."
      </p>
    }
    <LinkNotice/>
    <Panel id="courses" class="board">
      if game.is_board_ready { <Board/> }
    </Panel>
    <ToastList/>
  </main>
}

view Board() {
  <Pond course={choice.course} trip={board.trip} outcome={game.outcome} progress={flight.progress}/>
  if board.trip.is_complete() { <Homecoming/> } else { <Controls/> }
  <Logbook title="Your trip" trip={board.trip}/>
}

// A letter goes into the word wherever the focus is, so nobody has to click the field again.
fn type_anywhere(event: KeyEvent) {
  if event.in_text_field or event.ctrl or event.alt or event.meta or not board.is_choosing {
    return
  }

  match event.key.lower_ascii().bytes {
    [letter] if letter is 'a'..='z' => game.type_letter(letter)
    _ if event.key == "Backspace" => game.erase_letter()
    else => return
  }

  event.prevent_default()
  Window.focus("word")
}
