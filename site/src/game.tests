import random
import test_tabs { BrowserTab, css, open_tab, wait }
import ./helpers { finish, leap_home, leap_to, logged, skip_frames, undo_notice }

with test_tabs

test "a trip is still there after a reload, even in midair" {
  tab = open_tab("/")
  leap_to(tab, ["rule"])
  tab.type("Your word", "bull")
  tab.press("enter")
  tab.reload()
  expect logged(tab) == ["RUDE → RULE", "RULE → BULL"] and tab.is_visible("11 letters left")
}

test "two tabs share one trip" {
  (first, second) = (open_tab("/"), open_tab("/"))
  leap_to(first, ["rule"])
  second.type("Your word", "bull")
  second.press("enter")
  wait(500ms)
  expect logged(first).size == 2
  first.click("Undo")
  expect logged(second) == ["RUDE → RULE"]
  expect second.attribute(css(".jumper"), "transform") == "translate(235.3 326.0)"
}

test "the game can be played if nothing can be stored" {
  tab = open_tab("/")
  tab.set_storage_full(true)
  leap_to(tab, ["rule", "bull"])
  expect logged(tab) == ["RUDE → RULE", "RULE → BULL"]
}

test "tabs that leap in different courses at once each keep their own trip" {
  tabs = [open_tab("/"), open_tab("/?course=vault"), open_tab("/?day=2027-02-28")]
  for i, word in ["rule", "rust", "same"] { tabs[i].type("Your word", word) }
  for tab in tabs { tab.press_in("Your word", "enter") }
  for tab in tabs { tab.reload() }
  expect tabs.flat_map(tab => logged(tab)) == ["RUDE → RULE", "CRUST → RUST", "NAME → SAME"]
}

// Three puzzles, with a route that's at par in each, and the letters that each of its leaps costs.
table Place   | address: Str       | home: Str | route: Str                  | bills: Str {
  hop         | "/"                | "rude"    | "rule able beg rude"        | "l,ab,g,rud"
  vault       | "/?course=vault"   | "crust"   | "rust guest nut sand crust" | ",ge,n,sad,crust"
  earlier_hop | "/?day=2027-02-28" | "name"    | "same case sea name"        | "s,cs,a,nme"
}

type Step = leap_once | finish | take_back | restart | ask | reload | change_tabs | go_to(Place)

// `discarded` is the tab that can undo a fresh start, and the leaps that it would get back.
data ModelAttempt {
  leaps: Int = 0,
  had_hint: Bool = false,
  stars: Int = 0,
  discarded: (BrowserTab, Int)? = none,
}

const choices: List<Step> = [
  :leap_once, :leap_once, :finish, :take_back, :take_back, :restart, :restart, :ask, :reload,
  :change_tabs, :go_to(:hop), :go_to(:vault), :go_to(:earlier_hop),
]

// Opening a tab is slow, so this plays a few long sessions and not many short ones.
test "two tabs agree with a plain model of each puzzle's trip, hint and stars" {
  set_time_limit(2m)
  var rng = random.new(each(0..8))
  tabs = [open_tab("/"), open_tab("/")]
  for tab in tabs { skip_frames(tab, keeping_per_second: 2) }
  var places = [Place.hop, Place.hop], active = 0
  var model = List.filled(Place.all.size, ModelAttempt {})
  for _ in 0..40 {
    step = choices[rng.below(choices.size)]
    take_step(tabs[active], places[active], step, edit model[Int(places[active])])
    if step is :go_to(place) { places[active] = place }
    if step is :change_tabs { active = 1 - active }
    for i, tab in tabs { expect_to_show(tab, places[i], model[Int(places[i])]) }
  }
}

// Takes the step on the page and in the model, unless the page has no button for it now.
fn take_step(tab: BrowserTab, place: Place, step: Step, edit model: ModelAttempt) {
  route = place.route.words().list()
  is_home = model.leaps == route.size
  match step {
    :leap_once | :finish if not is_home => {
      goal = if step is :finish { route.size } else { model.leaps + 1 }
      leap_to(tab, route[model.leaps..min(goal, route.size - 1)])
      model.leaps = goal
      model.discarded = none
      if goal == route.size {
        leap_home(tab)
        model.stars = max(model.stars, if model.had_hint { 2 } else { 3 })
      }
    }
    :take_back if model.discarded is some((by, leaps)) and by == tab => {
      tab.click("Undo")
      model.leaps = leaps
      model.discarded = none
    }
    :take_back if model.leaps > 0 and not is_home => {
      tab.click("Undo")
      model.leaps -= 1
    }
    :restart if model.leaps > 0 => {
      tab.click(if is_home { "Play again" } else { "Start over" })
      model.discarded = (tab, model.leaps)
      model.leaps = 0
    }
    :ask if not is_home and not tab.is_disabled("Hint") => {
      tab.click("Hint")
      model.had_hint = true
    }
    :reload => tab.reload()
    :go_to(other) => tab.visit(other.address)
    else => {}
  }

  if step is :reload | :go_to(_) and model.discarded?.0 == tab { model.discarded = none }
}

fn expect_to_show(tab: BrowserTab, place: Place, model: ModelAttempt) {
  stops = "{place.home} {place.route}".upper_ascii().words().list()
  expect logged(tab) == List.filled_by(model.leaps, i => "{stops[i]} → {stops[i + 1]}")

  bills = place.bills.split(',').list()
  (spent, par) = (bills[..model.leaps].join("").size, bills.join("").size)
  if model.leaps < bills.size {
    expect tab.is_visible("Spent {spent} · Par {par}")
    has_chance = model.discarded?.0 == tab
    expect tab.is_visible(undo_notice) == has_chance
    expect tab.is_enabled("Undo") == (has_chance or model.leaps > 0)
  } else {
    expect tab.is_visible("{spent} letters spent, and par is {par}")
    expect tab.is_visible(if model.had_hint { "With a hint" } else { "Without a hint" })
  }

  shown = tab.texts(css("[role=tab][aria-selected=true] .stars")).join("")
  expect shown.replace("☆", "") == "★".repeat(model.stars)
}
