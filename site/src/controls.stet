// The panel in which a player picks the next word.
import icons { Icon }
import ./board
import ./flight
import ./forecast
import ./game
import ./hinting
import ./keys { Keys }
import ./link_view { CopyLink }
import ./lookout
import ./lookout_view { LookoutReport }
import ./script_view { ScriptView }
import ./undo
import ./word_field
import ./wording { capitals, edit_count, undo_promise }

pub view Controls() {
  <section class="controls" aria-label="Your next leap">
    <Prompt/>
    if lookout.is_on { <LookoutReport/> }
    <WordForm/>
    <Verdict/>
    <Keys/>
    <div class="advice" role="status">
      <p class="hint">{hinting.current?.message() else ""}</p>
      if undo.can_restore { <p>{undo_promise}</p> }
    </div>
    <Actions/>
    if not board.trip.leaps.is_empty() { <CopyLink/> }
  </section>
}

view Actions() {
  live is_at_start = board.trip.leaps.is_empty()

  <div class="actions">
    <button class="ghost" disabled={not undo.is_possible} on.click={game.press(:undo)}>
      <Icon name={icons.undo_2}/>"Undo"
    </button>
    <button
      class="ghost"
      title="A hint costs one of the three stars"
      disabled={not hinting.can_give}
      on.click={game.press(:hint)}
    >
      <Icon name={icons.lightbulb}/>"Hint"
    </button>
    <button class="ghost" disabled={@is_at_start} on.click={game.press(:start_over)}>
      <Icon name={icons.rotate_ccw}/>"Start over"
    </button>
  </div>
}

view Prompt() {
  live height = board.trip.next_height()
  live leap_count = board.trip.puzzle.leap_count
  live home = capitals(board.trip.puzzle.home)

  <hgroup>
    <p class="eyebrow tally">
      <span>"Leap {@height} of {@leap_count}"</span>
      <span>"Spent {board.current_score.spent} · Par {board.current_score.par}"</span>
    </p>
    <h2 aria-live="polite">
      if board.trip.is_last_leap() { "Land on {@home}, " } else { "Find a word " }
      <strong>{edit_count(@height)}</strong>
      " from {capitals(board.trip.word())}"
    </h2>
    if @height == 1 {
      <p class="muted">
        "Each leap is one edit higher than the last, and leap {@leap_count} has to land back on {@home}."
      </p>
    } else if @height == @leap_count - 1 {
      <p class="muted">
        "It also has to be {edit_count(@leap_count)} from {@home}, for the leap home."
      </p>
    }
  </hgroup>
}

view WordForm() {
  live is_last = board.trip.is_last_leap()

  <form class.refused={word_field.was_refused} on.submit={game.press(:leap)}>
    <input
      id="word"
      aria-label="Your word"
      aria-describedby="verdict"
      placeholder="Your word"
      maxlength="12"
      autocomplete="off"
      autocapitalize="none"
      spellcheck="false"
      enterkeyhint="go"
      readonly={@is_last}
      value={if @is_last { word_field.target } else { word_field.draft }}
      on.input={word_field.set_draft(value)}
    />
    <button class="primary" aria-disabled={flight.is_airborne}>
      if @is_last { "Leap home" } else { "Leap" }
    </button>
  </form>
}

view Verdict() {
  live outcome = word_field.outcome

  // A word that's half typed isn't a mistake until the player tries to leap to it.
  live outlook = if word_field.was_refused { forecast.Outlook.refused } else { @outcome.outlook }

  <div class="verdict {@outlook.name}">
    if not @outcome.script.is_empty() { <ScriptView script={@outcome.script}/> }
    <p id="verdict" role="status">
      {@outcome.message}
      if board.trip.is_last_leap() and @outlook == :refused {
        " Undo a leap, and try another word."
      }
    </p>
  </div>
}
