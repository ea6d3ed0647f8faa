import random
import test_tabs { BrowserTab, css, open_blank_tab, open_tab, wait }
import ./disk { Disk }
import ./helpers {
  QuietDisk, finish, from_a_link, leap_home, leap_to, link_notice, link_to_able, logged,
  opened_over, over_par_route, pick, prompt, reported, skip_frames, stars, two_leaps, undo_notice,
}

with test_tabs

const unusable = "The link's words couldn't be used."
const offer = "You already have a trip here, shown below. Using the link would replace its leaps. Undo can bring your trip back until you leap."

test "a friend carries on from the same spot, and earns stars as usual" {
  tab = open_tab(link_to_able)
  expect logged(tab) == two_leaps and link_notice(tab) == from_a_link and stars(tab) == 0
  expect tab.is_visible("Spent 3 · Par 7")
  expect tab.texts(css(".bag .key:not(.spent)")).join(" ") == "C D E G I L M O R S U"
  expect reported(tab) == "Par is in reach. 108 words get home, and 6 of them are within par."
  leap_to(tab, ["beg"])
  expect link_notice(tab) == ""
  leap_home(tab)
  expect tab.is_visible("7 letters spent, and par is 7") and stars(tab) == 3
  expect not tab.is_visible("Copy link")
  tab.click("Copy result")
  copied = (tab.copied() else "").lower_ascii()
  expect copied.ends_with("/?course=hop&day=2027-03-01")
  for word in ["words", "rule", "able", "beg"] { expect not copied.contains(word) }
}

test "a link's leaps are saved as it opens" {
  open_tab(link_to_able).close()
  tab = open_tab("/")
  expect logged(tab) == two_leaps and link_notice(tab) == ""
}

test "a link gives the same spot on a later day, and where it's still the day before" {
  (days, zone) = each((3, "Europe/Paris"), (0, "Pacific/Honolulu"))
  wait(24h * days)
  tab = open_blank_tab()
  tab.set_time_zone(zone)
  tab.visit(link_to_able)
  expect logged(tab) == two_leaps and tab.is_visible("Mar 1, 2027")
  tab.reload()
  expect logged(tab) == two_leaps
}

test "a link may have capitals and lead to a dead end, from which Back to par works" {
  tab = open_tab("/?course=moonshot&day=2027-03-01&words=SOUND-Son-mind-model")
  expect prompt(tab) == "Find a word 5 edits from MODEL" and tab.is_visible("Spent 7 · Par 14")
  expect reported(tab) == "Dead end! There's no way home. No word gets home."
  tab.click("Back to par")
  expect logged(tab) == ["MOUND → SOUND", "SOUND → SON"]
}

test "none of a link's words is used if they break a rule or finish the trip" {
  set_time_limit(2m)
  words = each("rule-beg", "rule-zzzz", "nude", "rule-able-beg-rude", "rule-%E0%A4%A", "%20", "")
  tab = open_tab("/?course=hop&day=2027-03-01&words={words}")
  expect prompt(tab) == "Find a word 1 edit from RUDE" and logged(tab).is_empty()
  expect stars(tab) == 0 and tab.stored_file("progress/2027-03-01 hop") is none
  expect link_notice(tab) == if words.is_empty() { "" } else { unusable }
}

test "words that can't be used leave the player's own trip as it was" {
  tab = open_tab("/")
  leap_to(tab, ["crude"])
  tab.visit("/?words=rule-beg")
  expect logged(tab) == ["RUDE → CRUDE"] and link_notice(tab) == unusable
}

test "a link's words and its notice don't follow the player to another puzzle" {
  (address, said) = each((link_to_able, from_a_link), ("/?words=rust", unusable))
  tab = open_tab(address)
  expect link_notice(tab) == said
  pick(tab, "Vault")
  expect prompt(tab) == "Find a word 1 edit from CRUST" and logged(tab).is_empty()
  expect not tab.screen().contains("link") and tab.address() == "/?course=vault"
}

test "the notice goes when another tab moves the frog" {
  tab = open_tab("/?words=rule")
  expect link_notice(tab) == "This leap came from a link."
  leap_to(open_tab("/"), ["able"])
  expect logged(tab) == two_leaps and link_notice(tab) == ""
}

test "a link adds to the player's own leaps, and their hint still counts" {
  tab = open_tab("/")
  leap_to(tab, ["rule"])
  tab.click("Hint")
  tab.visit("{link_to_able}-beg")
  expect link_notice(tab) == "These 3 leaps came from a link."
  leap_home(tab)
  expect tab.is_visible("With a hint") and stars(tab) == 2
}

test "opening a link doesn't save over the player's own leaps, and asks first" {
  (route, log) = each(
    ("crude", "RUDE → CRUDE"),
    ("rule bull", "RUDE → RULE, RULE → BULL"),
    ("rule able beg", "RUDE → RULE, RULE → ABLE, ABLE → BEG"),
  )
  tab = opened_over(route.words().list())
  tab.reload()
  expect logged(tab).join(", ") == log and link_notice(tab) == offer
  expect logged(open_tab("/")).join(", ") == log
  tab.press_in("Use the link", "enter")
  expect logged(tab) == two_leaps and link_notice(tab) == from_a_link
  expect logged(open_tab("/")) == two_leaps
  tab.click("Undo")
  expect logged(tab).join(", ") == log and link_notice(tab) == ""
}

test "a friend who has already finished can use a link, and keeps their stars" {
  tab = open_tab("/")
  finish(tab, over_par_route)
  tab.visit(link_to_able)
  expect tab.is_visible("Home again!") and link_notice(tab) == offer
  tab.click("Use the link")
  tab.reload()
  expect logged(tab) == two_leaps and stars(tab) == 2
}

test "Keep my trip turns a link down for good, and so does moving the frog" {
  tab = opened_over(["crude"])
  tab.type("Your word", "ride")
  (button, log) =
    each(("Keep my trip", "RUDE → CRUDE"), ("Leap", "RUDE → CRUDE, CRUDE → RIDE"), ("Undo", ""))
  tab.click(button)
  expect logged(tab).join(", ") == log and link_notice(tab) == ""
  tab.reload()
  expect logged(tab).join(", ") == log and link_notice(tab) == ""
}

test "the question outlasts a hint and a refused leap, and the hint still counts" {
  tab = opened_over(["crude"])
  tab.click("Hint")
  expect link_notice(tab) == offer and tab.texts(css(".hint")) != [""]
  leap_to(tab, ["zzzz"])
  expect link_notice(tab) == offer and tab.value("Your word") == "zzzz"
  tab.click("Use the link")
  expect logged(tab) == two_leaps and tab.value("Your word") == ""
  expect tab.texts(css(".hint")) == [""]
  finish(tab, ["beg"])
  expect tab.is_visible("With a hint") and stars(tab) == 2
}

test "Use the link in a tab that's behind shows the leaps that it missed, and asks again"
    with Disk = QuietDisk {} {
  tab = opened_over(["crude"])
  leap_to(open_tab("/"), ["ride"])
  tab.click("Use the link")
  expect logged(tab) == ["RUDE → CRUDE", "CRUDE → RIDE"] and link_notice(tab) == offer
  tab.click("Use the link")
  expect logged(tab) == two_leaps
}

test "the warning goes when another tab undoes the only leap that it was about" {
  first = open_tab("/")
  leap_to(first, ["crude"])
  second = open_tab(link_to_able)
  expect link_notice(second) == offer
  first.click("Undo")
  expect logged(second).is_empty() and not second.screen().contains("replace")
  expect link_notice(second)
    == "Your trip has changed in another tab, so the link would now only add leaps."
  expect logged(first).is_empty()
  second.click("Use the link")
  expect logged(first) == two_leaps and link_notice(second) == from_a_link
}

test "the warning comes back when another tab makes a leap that the link would replace" {
  first = open_tab("/")
  leap_to(first, ["crude"])
  second = open_tab(link_to_able)
  expect link_notice(second) == offer
  first.click("Undo")
  expect link_notice(second).ends_with("the link would now only add leaps.")
  leap_to(first, ["ride"])
  expect link_notice(second) == offer
}

test "the question goes when another tab uses the same link, which that tab can still undo" {
  (first, second) = (opened_over(["crude"]), open_tab(link_to_able))
  first.click("Use the link")
  expect link_notice(second) == from_a_link and second.address() == "/?course=hop&day=2027-03-01"
  first.click("Undo")
  expect logged(second) == ["RUDE → CRUDE"] and link_notice(second) == ""
}

// Another tab saves the Hop just after it's been read this many times, and no tab hears of that.
data RacedDisk { reads_left: Int = 0, rival: Text = "", hop: Text? = none }

RacedDisk is Disk {
  fn read(edit self, name: Str) -> Disk.read {
    if name != "2027-03-01 hop" { return :missing }
    if @reads_left == 0 { @hop = copy @rival }
    @reads_left -= 1
    :found(@hop else return :missing)
  }

  fn write(edit self, _name: Str, text: Str) -> Disk.write {
    @hop = text
    :on_disk
  }
}

test "whenever another tab saves while a link opens, it asks only about leaps that it would replace"
    with Disk = RacedDisk {} {
  set_time_limit(2m)
  (route, log, said) = each(
    (`"rule"`, "RUDE → RULE, RULE → ABLE", from_a_link),
    (`"rule","able"`, "RUDE → RULE, RULE → ABLE", from_a_link),
    (`"crude"`, "RUDE → CRUDE", offer),
    (`"rule","able","beg"`, "RUDE → RULE, RULE → ABLE, ABLE → BEG", offer),
  )
  Disk.rival = `{"route":[ROUTE]}`.replace("ROUTE", route)
  Disk.reads_left = each(0, 1)
  tab = open_tab(link_to_able)
  expect logged(tab).join(", ") == log and link_notice(tab) == said
  expect tab.address().contains("words") == (said == offer)
  expect not tab.screen().contains("another tab")
}

test "a link doesn't save over a trip from an earlier build" {
  tab = open_blank_tab()
  tab.store(:local, "progress", `{"attempts":{"2027-03-01 hop":{"route":["crude"]}}}`)
  tab.visit(link_to_able)
  expect logged(tab) == ["RUDE → CRUDE"] and link_notice(tab) == offer
}

test "a link opens even if nothing can be saved"
    with Disk = QuietDisk { can_read: false, can_write: false } {
  tab = open_tab(link_to_able)
  expect logged(tab) == two_leaps and link_notice(tab) == from_a_link
}

// Three ways round the Hop. Two of them begin alike.
const ways: List<List<Text>> = [
  ["rule", "able", "beg", "rude"],
  ["rule", "bull", "soil", "rude"],
  ["ride", "dime", "does", "rude"],
]

type Step = leap | undo | start_over | open_link | use_link | keep_trip | change_tabs

const steps: List<Step> = [
  :leap, :leap, :leap, :undo, :undo, :undo, :start_over, :open_link, :open_link, :open_link,
  :use_link, :use_link, :use_link, :keep_trip, :change_tabs, :change_tabs,
]

// `chance` is the tab whose Undo brings a trip back, and that trip. `asked` has the link that each
// tab is asking about.
data Model {
  route: List<Text> = [],
  chance: (Int, List<Text>)? = none,
  asked: List<List<Text>?> = [none, none],
}

// Opening a tab is slow, so this plays a few long sessions and not many short ones.
test "two tabs agree with a plain model of links, and of what Undo brings back" {
  set_time_limit(2m)
  var rng = random.new(each(0..4)), model = Model {}, active = 0
  tabs = [open_tab("/"), open_tab("/")]
  for tab in tabs { skip_frames(tab, keeping_per_second: 2) }
  for _ in 0..60 {
    step = steps[rng.below(steps.size)]
    if step is :change_tabs { active = 1 - active }
    open_ways = ways.filter(way => step is :open_link or way.starts_with(model.route))
    way = open_ways[rng.below(open_ways.size)]
    take_step(tabs[active], active, step, way, 1 + rng.below(3), edit model)
    for i, tab in tabs { expect_to_show(tab, i, model) }
  }
}

// Takes the step on the page and in the model, unless the page has no button for it now. A leap
// follows `way`, and a link has its first `link_size` words.
fn take_step(
  tab: BrowserTab,
  number: Int,
  step: Step,
  way: [Text],
  link_size: Int,
  edit model: Model,
) {
  before = copy model.route
  match step {
    :leap if before.size < 4 => {
      if before.size == 3 { leap_home(tab) } else { leap_to(tab, [way[before.size]]) }
      model.move(number, way[..before.size + 1])
    }
    :undo if copy model.chance is some((by, route)) and by == number => {
      tab.click("Undo")
      model.move(number, route)
    }
    :undo if 0 < before.size < 4 => {
      tab.click("Undo")
      model.move(number, before[..before.size - 1])
    }
    :start_over if before.size > 0 => {
      tab.click(if before.size == 4 { "Play again" } else { "Start over" })
      model.move(number, [])
      model.chance = (number, before)
    }
    :open_link => {
      link: List<Text> = way[..link_size]
      tab.visit("/?words={link.join("-")}")
      if model.chance?.0 == number { model.chance = none }
      if link.starts_with(before) { model.move(number, link) } else { model.asked[number] = link }
    }
    :use_link if copy model.asked[number] is some(link) => {
      tab.click("Use the link")
      model.move(number, link)
      model.chance = (number, before)
    }
    :keep_trip if model.asked[number] is not none => {
      tab.click("Keep my trip")
      model.asked[number] = none
    }
    else => {}
  }
}

fn Model.move(edit self, by: Int, route: [Text]) {
  if route != @route { @chance = none }
  @route = route
  @asked[by] = none
  for edit link in @asked {
    if link == @route { link = none }
  }
}

fn expect_to_show(tab: BrowserTab, number: Int, model: Model) {
  expect logged(tab).map(leap => leap.words().list()[2].lower_ascii()) == model.route
  expect tab.is_visible("Home again!") == (model.route.size == 4)
  expect tab.is_visible(undo_notice) == (model.chance?.0 == number)
  expect tab.is_visible("Use the link") == (model.asked[number] is not none)
  would_replace = model.asked[number] is some(link) and not link.starts_with(model.route)
  expect tab.screen().contains("replace") == would_replace
}
