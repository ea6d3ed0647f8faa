// A leap's edits as a row of small tiles, with each old letter above its new one.
import ./edits { Edit, Fate }
import ./wording { capitals }

fn spoken(step: Edit) -> Text {
  match step {
    :keep(letter) => "keep {capitals([letter])}"
    :swap(was, now) => "swap {capitals([was])} for {capitals([now])}"
    :add(letter) => "add {capitals([letter])}"
    :drop(letter) => "drop {capitals([letter])}"
  }
}

pub view ScriptView(script: [Edit]) {
  <span class="script" role="img" aria-label={script.map(spoken).join(", ")}>
    for i, step in script key i {
      <span class="edit {step.fate().name}">
        <span class="before">
          if step.before() is some(letter) { {capitals([letter])} }
        </span>
        <span class="after">
          if step.after() is some(letter) { {capitals([letter])} }
        </span>
      </span>
    }
  </span>
}

pub view Legend() {
  <ul class="legend" aria-label="What the colors mean">
    for fate in Fate.all { <li class={fate.name}>{fate.name}</li> }
  </ul>
}
