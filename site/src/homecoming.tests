import test_tabs { BrowserTab, css, open_tab, role, wait }
import ./helpers { finish, leap_to, logged, over_par_route, par_route, prompt, stars }

with test_tabs

fn earned(tab: BrowserTab) -> List<Text> { tab.texts(css(".awards .earned")) }

fn course_labels(tab: BrowserTab) -> List<Text> { tab.texts(css("[role=tab] small")) }

test "a trip at par with no hint earns three stars, once the frog has landed" {
  tab = open_tab("/")
  leap_to(tab, par_route)
  expect tab.is_visible("Spent 4 · Par 7")
  tab.click("Leap home")
  expect tab.is_visible("Heading home…") and not tab.is_visible("Home again!")
  wait(3s)
  expect earned(tab)
    == ["4 leaps, each higher than the last", "7 letters spent, and par is 7", "Without a hint"]
  expect course_labels(tab) == ["★★★", "5 leaps", "6 leaps"]
  tab.click("See the route that set par")
  expect tab.texts(css(".par-route")) == ["RUDE → RULE → ABLE → BEG → RUDE"]
}

test "a trip that beats par earns three stars, and has no Back to par" {
  tab = open_tab("/")
  finish(tab, ["ride", "raid", "bird"])
  expect tab.texts(css(".made small"))
    == ["1 edit, paid I", "2 edits, paid A", "3 edits, paid B R", "4 edits, paid U E"]
  expect earned(tab)
    == ["4 leaps, each higher than the last", "6 letters spent, and par is 7", "Without a hint"]
  expect stars(tab) == 3 and not tab.is_visible("Back to par")
}

test "a hint costs its star, even after a reload and a fresh start" {
  tab = open_tab("/")
  leap_to(tab, ["rule"])
  tab.click("Hint")
  tab.reload()
  tab.click("Start over")
  finish(tab, par_route)
  expect earned(tab).size == 2 and tab.is_visible("With a hint")
  expect course_labels(tab)[0] == "★★☆"
}

test "going over par costs a star, and the best trip's stars are the ones kept" {
  tab = open_tab("/")
  finish(tab, over_par_route)
  expect tab.texts(css(".awards li:not(.earned)")) == ["10 letters spent, and par is 7"]
  expect course_labels(tab)[0] == "★★☆"
  tab.click("See the route that set par")
  expect tab.texts(css(".par-route")) == ["RUDE → RULE → ABLE → BEG → RUDE"]
  tab.click("Play again")
  expect logged(tab).is_empty()
  finish(tab, par_route)
  tab.click("Play again")
  finish(tab, over_par_route)
  expect course_labels(tab)[0] == "★★★"
}

test "the copied result has the trip's shape and a link, but not its words" {
  tab = open_tab("/")
  finish(tab, over_par_route)
  tab.click("Copy result")
  lines = (tab.copied() else "").lines()
  expect lines[..6] == [
    "Ever Higher Leaps 🐸 Hop, 2027-03-01",
    "🟩🟩🟨🟩",
    "🟨🟩🟩🟨",
    "🟨🟨🟨🟩",
    "🟨🟨🟨🟨",
    "★★☆ 10 letters, par 7",
  ]
  expect lines[6].ends_with("/?course=hop&day=2027-03-01")
}

test "the copied result marks added and dropped letters, and the page says that it was copied" {
  tab = open_tab("/")
  finish(tab, par_route)
  tab.click("Copy result")
  expect tab.is_visible("Copied. It doesn't give away your words.")
  expect (tab.copied() else "").lines()[1..6]
    == ["🟩🟩🟨🟩", "🟨🟨🟩🟩", "🟥🟩🟥🟩🟦", "🟨🟦🟦🟩🟥", "★★★ 7 letters, par 7"]
}

test "each finished course leads on to the next, and the last to the day before" {
  set_time_limit(2m)
  tab = open_tab("/")
  finish(tab, par_route)
  tab.click("Try the Vault")
  finish(tab, ["rust", "busy", "nut", "sand"])
  tab.click("Try the Moonshot")
  finish(tab, ["sound", "son", "loaf", "bent", "needle"])
  tab.click("Play the day before")
  expect prompt(tab) == "Find a word 1 edit from NAME"
  expect course_labels(tab) == ["4 leaps", "5 leaps", "6 leaps"]
}

test "the result takes the focus when the frog lands, and not when it's only come back to" {
  tab = open_tab("/")
  finish(tab, par_route)
  expect tab.is_focused(css(".homecoming h2"))

  // "The day after" is disabled on reaching today, so it needs an earlier day to lead to.
  tab.visit("/?day=2027-02-28")
  finish(tab, ["same", "case", "sea"])
  (address, control, key) = each(
    ("/?day=2027-03-02", role(:button, "The day before"), "enter"),
    ("/?day=2027-02-27", role(:button, "The day after"), "enter"),
    ("/?day=2027-02-27", css(".day"), "enter"),
    ("/?course=vault", css("[role=tab][aria-selected=true]"), "left"),
  )
  tab.visit(address)
  tab.press_in(control, key)
  expect tab.is_visible("Home again!") and tab.is_focused(control)
}
