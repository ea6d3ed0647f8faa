// Carries over what earlier builds saved. They kept every puzzle in one value in local storage, and
// moved that aside if any of it was damaged. This build only ever reads those two values.
import json
import storage
import time { Date }
import ./daily { Course }
import ./disk { Disk }
import ./progress { Attempt, Progress }

// A tab that's still on an earlier build may go on saving.
pub var outside_changes = 0

live saved =
  storage.slot("progress", Progress(), from_text: parse, on.outside_change: @outside_changes += 1)

live moved_aside = storage.slot("progress.unread", Progress(), from_text: parse)

const backup_name = "earlier builds"
var backup: Progress? = none

live carried_over = {
  var all = copy @saved.value
  if @backup is some(backup) { all.add_older(backup) }
  all.add_older(@moved_aside.value)
  all
}

// What earlier builds now have for this puzzle, even if this tab slept through their last save.
pub fn read(date: Date, course: Course) -> Attempt {
  @saved.read_again()
  @carried_over.attempt(date, course)
}

// A crash or a tab on an earlier build can still take entries out of local storage, so they're
// copied to disk. The copy has a file of its own, where it can't land on newer play.
pub fn back_up() {
  if @backup == @carried_over { return }
  @backup = match await Disk.read(backup_name) {
    :found(text) => parse(text) else Progress()
    :missing | :damaged => Progress()
    else => return
  }

  latest = copy @carried_over
  if latest == @backup or await Disk.write(backup_name, json.encode(latest)) is :on_disk {
    @backup = latest
  }
}

fn parse(text: Str) -> Progress? {
  json.decode_saved<Progress>(text) catch _ { sound_entries(text) }
}

// Reads each entry by itself, so that a damaged one hides no other, even if the whole is no longer
// JSON. An entry is `"label":{…}`, with no braces inside.
fn sound_entries(text: Str) -> Progress? {
  var attempts = Map<Text, Attempt>()
  (closed, some(_)) = text.cut_last('}') else return none
  for piece in closed.split('}') {
    (head, some(fields)) = piece.cut_last('{') else continue
    [.., name, _] = head.split('"').list() else continue
    attempts[name] = json.try_decode<Attempt>("\{{fields}}") else continue
  }

  Progress(attempts)
}
