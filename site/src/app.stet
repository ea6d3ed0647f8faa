import widgets/tabs { Panel }
import widgets/toasts { ToastList }
import ./board
import ./choice
import ./controls { Controls }
import ./disk { BrowserDisk, Disk }
import ./flight
import ./game
import ./homecoming { Homecoming }
import ./link_view { LinkNotice }
import ./logbook { Logbook }
import ./masthead { Masthead }
import ./pond { Pond }
import ./storage_notices { StorageNotices }
import ./word_field

with Disk = BrowserDisk {}

view Page() {
  <main on.keydown={type_anywhere(event)}>
    <Masthead/>
    <StorageNotices/>
    <LinkNotice/>
    <Panel id="courses" class="board">
      if game.is_board_ready { <Board/> }
    </Panel>
    <ToastList/>
  </main>
}

view Board() {
  <Pond
    course={choice.course}
    trip={board.trip}
    outcome={word_field.outcome}
    progress={flight.progress}
  />
  if board.trip.is_complete() { <Homecoming/> } else { <Controls/> }
  <Logbook title="Your trip" trip={board.trip}/>
}

// A letter goes into the word wherever the focus is, so nobody has to click the field again.
fn type_anywhere(event: KeyEvent) {
  if event.in_text_field or event.ctrl or event.alt or event.meta or not board.is_choosing {
    return
  }

  match event.key.lower_ascii().bytes {
    [letter] if letter is 'a'..='z' => word_field.type_letter(letter)
    _ if event.key == "Backspace" => word_field.erase_letter()
    else => return
  }

  event.prevent_default()
  Window.focus("word")
}
