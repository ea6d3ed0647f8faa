// The letters that the next word can be made of. They double as a keyboard, which on a phone
// leaves the pond in sight.
import icons { Icon }
import ./bag { copies }
import ./board
import ./game
import ./word_field
import ./wording { capitals }

pub view Keys() {
  live bag = board.trip.bag
  live due = word_field.outcome.bill

  <div class="keys" role="group" aria-label="Your word's letters">
    <p class="eyebrow">"Underfoot " <small>"free to keep in place"</small></p>
    for i, letter in board.trip.word().bytes key i {
      <Key disabled={not board.is_choosing} on.click={word_field.type_letter(letter)}>
        {capitals([letter])}
      </Key>
    }
    <Key
      class="erase"
      aria-label="Erase a letter"
      disabled={not board.is_choosing}
      on.click={word_field.erase_letter()}
    >
      <Icon name={icons.delete}/>
    </Key>
  </div>
  <div class="keys bag" role="group" aria-label="The bag">
    <p class="eyebrow">"Bag " <small>"{@bag.size.with_noun("letter", "letters")} left"</small></p>
    for letter in Set.of(board.trip.puzzle.bag) {
      left = copies(@bag, letter)
      <Key
        class.due={@due.has(letter)}
        class.spent={left == 0}
        aria-label="{capitals([letter])}, {left} in the bag"
        disabled={left == 0 or not board.is_choosing}
        on.click={word_field.type_letter(letter)}
      >
        {capitals([letter])}
        if left > 1 { <span class="copies">{left}</span> }
      </Key>
    }
  </div>
}

// A click leaves the focus on its key, where Enter should still leap. Moving the focus to the word
// at each click would bring up a phone's own keyboard.
view Key(children: view(), ...button) {
  var was_clicked = false

  fn leap_if_clicked(event: KeyEvent) {
    if not @was_clicked { return }
    event.prevent_default()
    Window.focus("word")
    game.press(:leap)
  }

  <button
    class="plain key"
    on.pointerup={@was_clicked = true}
    on.blur={@was_clicked = false}
    on.keydown.enter={leap_if_clicked(event)}
    ...
  >
    children()
  </button>
}
