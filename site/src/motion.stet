// How a leap plays out. Its progress runs from 0 to 1: the letters spread out, they change while
// the frog is in the air, they hold still to be read, and they close up as the new word.
import ./edits { Edit, Fate }
import ./layout { Point, hump, mix }

pub const leap_seconds = 2.6

// The moment that sums up a leap, for people who would rather not see things move.
pub const still = 0.75

const take_off = 0.14
pub const landing = 0.54
const closing = 0.86

const row_y = 446.0
const resting_pitch = 64.0
const widest_pitch = 90.0
const widest_row = 580.0

pub data Tile {
  letter: u8,
  at: Point,
  fate: Fate? = none,
  // The letter that this one has replaced.
  was: u8? = none,
  size: F64 = 1.0,
  // A tile turns edge on as it's swapped, and this is how much of its width shows.
  face: F64 = 1.0,
  tilt: F64 = 0.0,
  opacity: F64 = 1.0,
}

// How far the frog is along its arc.
pub fn flown(progress: F64) -> F64 { phase(progress, take_off, landing) }

// How far the frog has crouched, to spring or to land.
pub fn crouch(progress: F64) -> F64 {
  if progress < take_off {
    progress / take_off
  } else {
    hump(phase(progress, landing, landing + 0.1))
  }
}

// How far the rings have spread from the pad that the frog has landed on.
pub fn splash(progress: F64) -> F64 { phase(progress, landing, 1.0) }

// How far the letters are spread out, with their fates written under them.
pub fn spread(progress: F64) -> F64 {
  eased(phase(progress, 0.0, take_off)) - eased(phase(progress, closing, 1.0))
}

pub fn resting_tiles(word: [u8]) -> List<Tile> {
  List.filled_by(word.size, i => Tile {
    letter: word[i],
    at: Point { x: slot_x(i, word.size, resting_pitch), y: row_y },
  })
}

// There's a tile for each edit.
pub fn leaping_tiles(script: [Edit], progress: F64) -> List<Tile> {
  List.filled_by(script.size, i => tile_for(script[i], column_x(script, i, progress), progress))
}

fn tile_for(step: Edit, x: F64, progress: F64) -> Tile {
  air = flown(progress)
  hopping = Tile { letter: 0, at: Point { x, y: row_y - 28.0 * hump(air) }, fate: step.fate() }
  match step {
    :keep(letter) => Tile { ..hopping, letter }
    :swap(was, _) if air < 0.5 => Tile { ..hopping, letter: was, face: 1.0 - 2.0 * air }
    :swap(was, now) => Tile { ..hopping, letter: now, was, face: 2.0 * air - 1.0 }
    :add(letter) => Tile { ..hopping, letter, size: eased(air), tilt: -180.0 * (1.0 - eased(air)) }
    :drop(letter) => {
      sunk = phase(progress, closing, 1.0)
      at = Point { x, y: row_y + 6.0 * air + 70.0 * sunk }
      Tile {
        ..hopping,
        letter,
        at,
        size: 1.0 - 0.25 * air,
        tilt: 24.0 * air,
        opacity: (1.0 - 0.3 * air) * (1.0 - sunk),
      }
    }
  }
}

// A tile moves from its place in the old word to its own column, and then to its place in the new.
fn column_x(script: [Edit], index: Int, progress: F64) -> F64 {
  column = slot_x(index, script.size, min(widest_pitch, widest_row / F64(script.size)))
  letters = script.map(step => if progress < landing { step.before() } else { step.after() })
  if letters[index] is none { return column }
  place = letters[..index].count(letter => letter is not none)
  resting = slot_x(place, letters.count(letter => letter is not none), resting_pitch)
  mix(resting, column, spread(progress))
}

fn slot_x(index: Int, count: Int, pitch: F64) -> F64 {
  layout.width / 2.0 + (F64(index) - F64(count - 1) / 2.0) * pitch
}

// How much of the stretch from `start` to `end` has passed, from 0 to 1.
fn phase(progress: F64, start: F64, end: F64) -> F64 {
  ((progress - start) / (end - start)).clamp(0.0, 1.0)
}

fn eased(fraction: F64) -> F64 { fraction * fraction * (3.0 - 2.0 * fraction) }
