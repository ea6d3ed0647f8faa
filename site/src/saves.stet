// Keeps each puzzle's attempt in a file of its own in the browser. A file outlasts a crash, and
// neither saving nor damaging one touches another. `storage.records` would do as much, but it
// can't read a record again just before saving it, which is how a tab finds that it's behind.
//
// Only one of `catch_up` and `save` may run at a time.
import json
import storage
import time { Date }
import ./choice
import ./daily { Course }
import ./disk { Disk }
import ./flight
import ./progress { Attempt, Progress, label }

// Earlier builds kept everything in one value, and moved that aside if any of it was damaged.
// These are only ever read, and a puzzle's own file comes before them.
live old_save = storage.slot(
  "progress",
  Progress(),
  from_text: Progress.from_text,
  on.outside_change: @outside_changes += 1,
)

live older_save = storage.slot("progress.unread", Progress(), from_text: Progress.from_text)

const backup_name = "earlier builds"
var backup: Progress? = none

live carried_over = {
  var all = copy @old_save.value
  if @backup is some(backup) { all.add_older(backup) }
  all.add_older(@older_save.value)
  all
}

pub var outside_changes = 0
live other_tabs = storage.watch(disk.folder, on.outside_change: @outside_changes += 1)

// What this tab shows, and what the browser held when each puzzle was last read or written.
pub var progress = Progress()
var stored = Map<Text, Attempt>()

var unsaved = Set<(Date, Course)>()
var can_read = true
pub live has_failed = not @can_read or not @unsaved.is_empty()

pub live has_read_open_day = Course.all.all(course => @stored.has(label(choice.date, course)))

// Reads the day that's open and those that are one click away, and tries any failed saves again.
pub fn catch_up() {
  if @backup != @carried_over { await back_up_old_saves() }
  for day in [
    some(choice.date),
    choice.date.plus_days(-1),
    choice.date.plus_days(1),
    some(choice.today),
  ] {
    for course in Course.all { _ = await read(day else continue, course) }
  }

  for (date, course) in copy @unsaved {
    if await read(date, course) { await write(date, course, @progress.attempt(date, course)) }
  }
}

// Changes the newest attempt, and shows that once it's on disk or has failed to get there. `seen`
// is the route that the player was looking at. If that's no longer the route, or `change` gives
// none, this tab was behind. It then catches up instead, and this returns false.
pub fn save(date: Date, course: Course, seen: [Text], change: fn(Attempt) -> Attempt?) -> Bool {
  was_read = await read(date, course)
  changed = change(@progress.attempt(date, course)) else return false
  var next = copy @progress
  if not next.record(date, course, seen, changed) { return false }

  // A file that couldn't be read may hold leaps that haven't been shown.
  if was_read {
    await write(date, course, next.attempt(date, course))
  } else {
    @unsaved.add((date, course))
  }

  @progress = next
  true
}

// Returns false if the browser refused.
fn read(date: Date, course: Course) -> Bool {
  name = label(date, course)
  answer = await read_newest(name)
  known = copy @stored.get(name)
  @old_save.read_again()
  carried = @carried_over.attempt(date, course)
  found = match answer {
    :found(text) if json.try_decode<Attempt>(text) is some(sound) => sound.with_earnings_of(carried)
    :found(_) => known else Attempt()
    :missing => carried
    else => known else carried
  }

  shown = copy @progress.attempt(date, course).route
  @progress.take_in(date, course, known else Attempt(), found)
  @stored[name] = found

  // The leap that's being shown may no longer be the latest.
  is_open = (date, course) == (choice.date, choice.course)
  if is_open and @progress.attempt(date, course).route != shown { flight.cut_short() }

  @can_read = answer is :found(_) | :missing
  @can_read
}

// An answer may come late, so it's asked for again if another tab has saved meanwhile.
fn read_newest(name: Str) -> Disk.read {
  loop {
    changes_before = @outside_changes
    answer = await Disk.read(name)
    if @outside_changes == changes_before { return answer }
  }
}

// A crash or a tab on an earlier build can still take entries out of the old saves, so they're
// copied to disk. The copy has a file of its own, where it can't land on newer play.
fn back_up_old_saves() {
  @backup = match await Disk.read(backup_name) {
    :found(text) => Progress.from_text(text) else Progress()
    :missing => Progress()
    else => return
  }

  latest = copy @carried_over
  if latest == @backup or await Disk.write(backup_name, json.encode(latest)) is :on_disk {
    @backup = latest
  }
}

fn write(date: Date, course: Course, attempt: Attempt) {
  name = label(date, course)
  if await Disk.write(name, json.encode(attempt)) is :on_disk {
    @stored[name] = attempt
    _ = @unsaved.swap_remove((date, course))
  } else {
    @unsaved.add((date, course))
  }
}
