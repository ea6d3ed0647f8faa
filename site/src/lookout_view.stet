// The lookout's report, and its switch.
import icons { Icon }
import ./game
import ./lookout
import ./report { Report, details, headline }
import ./undo
import ./wording { undo_promise }

// Each kind of report has its own icon and border, so that none relies on its color.
table Signal | icon: icons.Drawing {
  looking    | icons.binoculars
  par        | icons.star
  home       | icons.house
  dead_end   | icons.octagon_x
  unsure     | icons.circle_question_mark
}

fn signal_for(report: Report?) -> Signal {
  match report?.prospect {
    none => :looking
    some(:par(_, _)) => :par
    some(:home(_, _, _)) => :home
    some(:dead_end) => :dead_end
    some(:unknown(_)) => :unsure
  }
}

pub view LookoutReport() {
  live signal = signal_for(lookout.current)

  <div class="lookout {@signal.name}" role="group" aria-label="The lookout's report">
    <div class="report" role="status">
      <p class="headline">
        <Icon name={@signal.icon}/>
        if lookout.current is some(report) {
          {headline(report.prospect)}
        } else {
          "The lookout is looking…"
        }
      </p>
      if lookout.current is some(report) {
        <p class="details">{details(report.prospect, report.counts)}</p>
      }
    </div>
    if lookout.can_go_back_to_par { <BackToPar class="small"/> }

    // On a phone, the same line beside Undo is out of sight from here.
    if undo.can_restore {
      <p class="undo-promise narrow-only" aria-hidden="true">{undo_promise}</p>
    }
  </div>
}

pub view BackToPar(...button) {
  <button title="Take back the leaps that lost par" on.click={game.press(:back_to_par)} ...>
    <Icon name={icons.rewind}/>"Back to par"
  </button>
}

pub view LookoutSwitch() {
  <button
    class="ghost switch"
    role="switch"
    aria-label="Lookout"
    title={if lookout.is_on { "The lookout is on" } else { "The lookout is off" }}
    aria-checked={lookout.is_on}
    on.click={lookout.toggle()}
  >
    <Icon name={if lookout.is_on { icons.eye } else { icons.eye_off }}/>
    <span class="wide-only">"Lookout"</span>
  </button>
}
