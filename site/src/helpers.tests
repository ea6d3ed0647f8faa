// A test's clock starts on 1 March 2027. That day's Hop starts from RUDE, its bag has
// A B C D E G I L L M O R S U, and its par of 7 is set by RULE, ABLE, BEG, RUDE.
import random
import test_tabs { BrowserTab, css, open_tab, wait }
import time { Date }
import ./bag { can_pay }
import ./daily { Course, Daily }
import ./disk { Disk }
import ./distance { distance }
import ./trip { Puzzle, Trip }
import ./words

// No tab hears of a change to this disk, just as a frozen tab wouldn't.
pub data QuietDisk { files: Map<Text, Text> = Map(), can_read: Bool = true, can_write: Bool = true }

pub QuietDisk is Disk {
  fn read(self, name: Str) -> Disk.read {
    if not @can_read { return :refused }
    :found(@files.get(name) else return :missing)
  }

  fn write(edit self, name: Str, text: Str) -> Disk.write {
    if not @can_write { return :refused }
    @files[name] = text
    :on_disk
  }
}

// This costs L, then A and B, then G, and then R, U and D.
pub const par_route = ["rule", "able", "beg"]

// This pays for all ten of its edits.
pub const over_par_route = ["rule", "bull", "soil"]

pub const two_leaps: List<Text> = ["RUDE → RULE", "RULE → ABLE"]
pub const link_to_able = "/?course=hop&day=2027-03-01&words=rule-able"
pub const from_a_link = "These 2 leaps came from a link."
pub const undo_notice = "Undo will bring your trip back."
pub const cannot_save = "The game can't save in this browser. You can still play, but new leaps will be lost when you leave."

// A wait costs no time, but each frame of a leap still has to be drawn, at 60 a second. So a test
// that makes many leaps, or that runs in Chromium, is much quicker with only a few of them.
pub fn skip_frames(tab: BrowserTab, keeping_per_second: Int = 4) {
  tab.set_frame_rate(keeping_per_second)
}

pub fn pick(tab: BrowserTab, course: Str) { tab.click(css("[role=tab] b", text: course)) }

// Leaps to each word, and waits for the jumper to land.
pub fn leap_to(tab: BrowserTab, route: [Str]) {
  for word in route {
    tab.type("Your word", word)
    tab.click("Leap")
    wait(3s)
  }
}

pub fn leap_home(tab: BrowserTab) {
  tab.click("Leap home")
  wait(3s)
}

pub fn finish(tab: BrowserTab, route: [Str]) {
  leap_to(tab, route)
  leap_home(tab)
}

// A tab that has made these leaps, and then opened the link to ABLE.
pub fn opened_over(route: [Str]) -> BrowserTab {
  tab = open_tab("/")
  leap_to(tab, route)
  tab.visit(link_to_able)
  tab
}

pub fn verdict(tab: BrowserTab) -> Text { tab.texts(css("#verdict")).join("") }

pub fn prompt(tab: BrowserTab) -> Text { tab.texts(css(".controls h2")).join("") }

pub fn report_now(tab: BrowserTab) -> Text {
  tab.texts(css(".lookout [role=status] p")).join(" ").trim()
}

// What the lookout says, once it has had a moment to look.
pub fn reported(tab: BrowserTab) -> Text {
  wait(100ms)
  report_now(tab)
}

pub const par_in_reach = "Par is in reach."
pub const report_on_able = "Par is in reach. 108 words get home, and 6 of them are within par."

pub const report_on_bull =
  "Home is in reach, but par isn't. 76 words get home, and none is within par."

// What the lookout should say on the trips that tests take, going by the latest leap.
table true_report_after(latest_leap: Text) -> Text {
  "RULE → ABLE" => report_on_able
  "RULE → BULL" => report_on_bull
  "BULL → MUD"  => "Dead end! There's no way home."
  else          => par_in_reach
}

pub fn true_report(tab: BrowserTab) -> Text { true_report_after(logged(tab).last() else "") }

pub fn logged(tab: BrowserTab) -> List<Text> { tab.texts(css(".made b")) }

pub fn link_notice(tab: BrowserTab) -> Text { tab.texts(css(".link-notice p")).join("") }

// The best stars of the course that's open.
pub fn stars(tab: BrowserTab) -> Int {
  tab.texts(css("[role=tab][aria-selected=true] .stars")).join("").replace("☆", "").char_count()
}

pub fn daily_on(day: Int, course: Course) -> Daily {
  daily.daily(Date.of(2027, 3, day) else panic("March has no such day"), course)
}

// A trip of random leaps, which is shorter than asked if it gets stuck.
pub fn wandered(puzzle: Puzzle, leaps: Int, seed: Int) -> Trip {
  var rng = random.new(seed), trip = Trip(puzzle)
  for _ in 0..leaps {
    near = words.all.filter(
      word => distance(trip.word(), word) == trip.next_height()
        and can_pay(trip.letters_in_reach(), word)
    )
    trip = rng.choice(near.filter_map(word => trip.after(word))) else break
  }

  trip
}
