// How to play, with a small trip that's played by the real rules.
import icons { Icon }
import widgets/dialog { Dialog }
import ./logbook { Logbook }
import ./trip { Puzzle, Trip, replay }
import ./words

const example: Trip =
  replay(Puzzle { home: "cat", leap_count: 3, bag: "acostw".bytes }, ["cot", "cows", "cat"])

pub view HelpButton() {
  var is_open = false

  <button
    class="ghost icon"
    aria-label="How to play"
    title="How to play"
    on.click={@is_open = true}
  >
    <Icon name={icons.circle_question_mark}/>
  </button>
  if @is_open {
    <Dialog class="help" aria-labelledby="help-title" on.close={@is_open = false}>
      <h2 id="help-title" tabindex="-1" autofocus>"How to play"</h2>
      <Rules/>
      <button class="primary" on.click={@is_open = false}>"Let's leap"</button>
    </Dialog>
  }
}

view Rules() {
  <p>
    "Leap from word to word. An " <b>"edit"</b>
    " changes, adds or removes one letter, and a leap's height is the fewest edits that get you there."
  </p>
  <ul>
    <li>
      <b>"Go ever higher."</b> " The first leap is exactly one edit, the second two, and so on."
    </li>
    <li>
      <b>"Come home."</b>
      " The last and highest leap has to land on the word that you started from."
    </li>
    <li>
      <b>"Mind the bag."</b>
      " Each letter that you add or swap in comes out of it, even on the way home. Letters that you drop are gone."
    </li>
  </ul>
  <Logbook title="An example" trip={example}/>
  <p>
    "Words have {words.shortest} to {words.longest} letters. Every bag has a way home, and undoing is free."
    " You get a star for coming home, one for spending no more letters than par, and one for needing no hint."
  </p>
  <ul>
    <li>
      <b>"The lookout"</b>
      " says, for free, whether par is still in reach, or only home, or whether you're at a dead end."
      " It adds if a less common word is needed, and for your last word it counts the ones that get home."
      " Once in a while it can't tell. The eye at the top switches it off and on."
    </li>
    <li>
      <b>"Back to par"</b>
      " is offered once par is lost. It takes back the fewest leaps that put par in reach again. It's free, and Undo brings them back."
    </li>
    <li>
      <b>"Hints"</b>
      " keep you within par wherever the lookout would say that it's in reach. One that says there's no way home is free."
    </li>
    <li>
      <b>"Copy link"</b>
      " lets a friend, or you on another device, carry on from your spot. It's free, and isn't a hint."
      " It gives away your words so far, and carries no stars. If opening a link would replace leaps of your own, you're asked first, and Undo can bring your trip back until you leap."
    </li>
  </ul>
  <p>
    "Trips and stars are kept in this browser. If its storage is slow, the game says so, and carries on once it answers."
  </p>
}
