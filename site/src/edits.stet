// The ways to turn one word into another, a letter at a time.
import ./distance { distance, fewest_edits }

// What becomes of one letter. A script is a list of these, from left to right.
pub type Edit = keep(u8) | swap(was: u8, now: u8) | add(u8) | drop(u8)

// The letter that stood here in the old word.
pub fn Edit.before(self) -> u8? {
  match self {
    :keep(letter) | :swap(letter, _) | :drop(letter) => letter
    :add(_) => none
  }
}

// The letter that stands here in the new word.
pub fn Edit.after(self) -> u8? {
  match self {
    :keep(letter) | :swap(_, letter) | :add(letter) => letter
    :drop(_) => none
  }
}

pub fn Edit.is_change(self) -> Bool { self is not :keep(_) }

pub type Fate = kept | swapped | added | dropped

pub fn Edit.fate(self) -> Fate {
  match self {
    :keep(_) => :kept
    :swap(_, _) => :swapped
    :add(_) => :added
    :drop(_) => :dropped
  }
}

// Whether the script reads `from` and writes `to`.
pub spec fn turns(script: [Edit], from: [u8], to: [u8]) -> Bool {
  ending = script.last() else return from.size == 0 and to.size == 0
  (from_start, to_start) = (without(from, ending.before()), without(to, ending.after()))
  could_end(ending, from, to) and turns(start_of(script), from_start, to_start)
}

spec fn start_of(script: [Edit]) -> [Edit] { script[..max(script.size - 1, 0)] }

spec fn could_end(ending: Edit, from: [u8], to: [u8]) -> Bool {
  (ending.before() is none or ending.before() == from.last())
    and (ending.after() is none or ending.after() == to.last())
}

fn without(word: [u8], last_letter: u8?) -> [u8] {
  if last_letter is none or word.is_empty() { word } else { word[..word.size - 1] }
}

pub spec fn changes(script: [Edit]) -> Int { script.count(step => step.is_change()) }

// The word that a script leaves behind.
pub spec fn written(script: [Edit]) -> [u8] { script.filter_map(step => step.after()) }

// How many copies of a letter the script carries over from the old word.
pub spec fn kept(script: [Edit], letter: u8) -> Int { script.count_of(:keep(letter)) }

pub spec fn is_shortest(script: [Edit], from: [u8], to: [u8]) -> Bool {
  turns(script, from, to) and changes(script) == fewest_edits(from, to)
}

// Every script that turns one word into the other with the fewest changes. Words of six letters
// have a few dozen at most.
pub fn shortest_scripts(from: [u8], to: [u8]) -> List<List<Edit>> {
  claim every script in result { is_shortest(script, from, to) }
  claim every script: List<Edit> {
    if is_shortest(script, from, to) { result.has(script) }
  }

  claim result.size > 0

  if from.is_empty() and to.is_empty() { return [[]] }
  endings = last_edits(from, to)
  var scripts = List<List<Edit>>()
  for at, ending in endings {
    invariant scripts.size > 0 or every tried in endings[..at] { is_detour(tried, from, to) }
    invariant every script: List<Edit> {
      if is_shortest(script, from, to) and script.last() is some(last) and endings[..at].has(last) {
        scripts.has(script)
      }
    }

    scripts.append(shortest_ending_in(ending, from, to))
  }

  prove every script: List<Edit> {
    if is_shortest(script, from, to) { script.last() is some(last) and endings.has(last) }
  } by {
    starts_shortest(script, from, to)
  }

  scripts
}

fn shortest_ending_in(ending: Edit, from: [u8], to: [u8]) -> List<List<Edit>> {
  proved require could_end(ending, from, to)
  claim result.size > 0 or is_detour(ending, from, to)
  claim every script in result { is_shortest(script, from, to) }
  claim every script: List<Edit> {
    if is_shortest(script, from, to) and script.last() == ending { result.has(script) }
  }

  (from_start, to_start) = (without(from, ending.before()), without(to, ending.after()))
  prove every script: List<Edit> {
    if is_shortest(script, from, to) and script.last() == ending {
      is_shortest(start_of(script), from_start, to_start)
    }
  } by {
    starts_shortest(script, from, to)
  }

  if is_detour(ending, from, to) { return [] }
  shortest_scripts(from_start, to_start).map(start => start + [ending])
}

// Whether every script that ends this way has more changes than it needs.
fn is_detour(ending: Edit, from: [u8], to: [u8]) -> Bool {
  before_ending = distance(without(from, ending.before()), without(to, ending.after()))
  before_ending + (if ending.is_change() { 1 } else { 0 }) > distance(from, to)
}

// The edits that a script between these words could end with.
fn last_edits(from: [u8], to: [u8]) -> List<Edit> {
  match (from.last(), to.last()) {
    (some(was), some(now)) if was == now => [:drop(was), :add(now), :keep(now)]
    (some(was), some(now)) => [:drop(was), :add(now), :swap(was, now)]
    (some(was), none) => [:drop(was)]
    (none, some(now)) => [:add(now)]
    (none, none) => []
  }
}

pub proof fn no_script_is_shorter(script: [Edit], from: [u8], to: [u8]) {
  require turns(script, from, to)
  claim changes(script) >= fewest_edits(from, to)

  if script.last() is some(ending) {
    no_script_is_shorter(
      start_of(script),
      without(from, ending.before()),
      without(to, ending.after()),
    )
  }
}

// What comes before a shortest script's last edit is a shortest script too.
proof fn starts_shortest(script: [Edit], from: [u8], to: [u8]) {
  require is_shortest(script, from, to)
  claim if script.last() is some(ending) {
    is_shortest(start_of(script), without(from, ending.before()), without(to, ending.after()))
  }

  if script.last() is some(ending) {
    no_script_is_shorter(
      start_of(script),
      without(from, ending.before()),
      without(to, ending.after()),
    )
  }
}

// A script writes its new word, and can keep only the letters that the old word had.
pub proof fn keeps_only_old_letters(script: [Edit], from: [u8], to: [u8]) {
  require turns(script, from, to)
  claim written(script) == to
  claim every letter: u8 { kept(script, letter) <= from.count_of(letter) }

  if script.last() is some(ending) {
    keeps_only_old_letters(
      start_of(script),
      without(from, ending.before()),
      without(to, ending.after()),
    )
  }
}
