// Keeps each puzzle's attempt in a file of its own in the browser. A file outlasts a crash, and
// neither saving nor damaging one touches another. `storage.records` would do as much, but it
// can't read a record again just before saving it, which is how a tab finds that it's behind.
//
// Only one of `catch_up` and `save` may run at a time.
import json
import storage
import time { Date }
import ./choice
import ./daily { Course }
import ./disk { Disk }
import ./earlier_saves
import ./progress { Attempt, Progress, label }

var file_changes = 0
live other_tabs = storage.watch(disk.folder, on.outside_change: @file_changes += 1)

// This goes up whenever another tab may have saved.
pub live outside_changes = @file_changes + earlier_saves.outside_changes

// What this tab shows, and what the browser held when each puzzle was last read or written.
pub var progress = Progress()
var stored = Map<Text, Attempt>()

var unsaved = Set<(Date, Course)>()
var can_read = true
pub live has_failed = not @can_read or not @unsaved.is_empty()

pub live has_read_open_day = Course.all.all(course => @stored.has(label(choice.date, course)))

// Reads the day that's open and those that are one click away, and tries any failed saves again.
pub fn catch_up() {
  await earlier_saves.back_up()
  for day in [
    some(choice.date),
    choice.date.plus_days(-1),
    choice.date.plus_days(1),
    some(choice.today),
  ] {
    for course in Course.all { _ = await refresh(day else continue, course) }
  }

  for (date, course) in copy @unsaved {
    if await refresh(date, course) { await write(date, course, @progress.attempt(date, course)) }
  }
}

// Changes the newest attempt, and shows that once it's on disk or has failed to get there. `seen`
// is the route that the player was looking at. If that's no longer the route, or `change` gives
// none, this tab was behind. It then catches up instead, and this returns false.
pub fn save(date: Date, course: Course, seen: [Text], change: fn(Attempt) -> Attempt?) -> Bool {
  was_read = await refresh(date, course)
  changed = change(@progress.attempt(date, course)) else return false
  var next = copy @progress
  if not next.record(date, course, seen, changed) { return false }

  // A file that couldn't be read may hold leaps that haven't been shown.
  if was_read {
    await write(date, course, next.attempt(date, course))
  } else {
    @unsaved.add((date, course))
  }

  @progress = next
  true
}

// Takes in what the browser now holds for a puzzle. Returns false if its file was refused.
fn refresh(date: Date, course: Course) -> Bool {
  name = label(date, course)
  file = await read(name)
  known = copy @stored.get(name)
  found = attempt_in(file, known, earlier_saves.read(date, course))
  @progress.take_in(date, course, known else Attempt(), found)
  @stored[name] = found
  was_answered(file)
}

// `known` is what this tab last found. A puzzle's own file comes before an earlier build's trip,
// even if it's damaged, so that a trip which it had replaced doesn't come back.
fn attempt_in(file: Disk.read, known: Attempt?, earlier: Attempt) -> Attempt {
  match file {
    :found(text) if json.try_decode<Attempt>(text) is some(sound) => sound.with_earnings_of(earlier)
    :found(_) | :damaged => known else Attempt()
    :missing => earlier
    else => known else earlier
  }
}

fn was_answered(file: Disk.read) -> Bool { file is :found(_) | :damaged | :missing }

// An answer may come late, so it's asked for again if another tab has saved meanwhile.
fn read(name: Str) -> Disk.read {
  loop {
    changes_before = @outside_changes
    file = await Disk.read(name)
    if @outside_changes == changes_before {
      @can_read = was_answered(file)
      return file
    }
  }
}

fn write(date: Date, course: Course, attempt: Attempt) {
  name = label(date, course)
  if await Disk.write(name, json.encode(attempt)) is :on_disk {
    @stored[name] = attempt
    _ = @unsaved.swap_remove((date, course))
  } else {
    @unsaved.add((date, course))
  }
}
