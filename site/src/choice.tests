import test_tabs { css, open_blank_tab, open_tab, wait }
import ./helpers { finish, leap_home, leap_to, logged, pick, prompt }

with test_tabs

test "each course has its own trip, and the one that's open survives a reload" {
  tab = open_tab("/")
  leap_to(tab, ["rule"])
  tab.type("Your word", "bu")
  pick(tab, "Vault")
  expect prompt(tab) == "Find a word 1 edit from CRUST" and tab.value("Your word") == ""
  leap_to(tab, ["rust"])
  tab.reload()
  expect logged(tab) == ["CRUST → RUST"] and tab.is_visible("Leap 2 of 5")
  pick(tab, "Hop")
  expect logged(tab) == ["RUDE → RULE"]
}

test "the longest course can be played to its end" {
  tab = open_tab("/?course=moonshot")
  leap_to(tab, ["sound", "son", "loaf", "bent", "needle"])
  expect prompt(tab) == "Land on MOUND, 6 edits from NEEDLE"
  leap_home(tab)
  expect tab.is_visible("Home again!")
}

test "changing course in midair doesn't replay the other course's leap" {
  tab = open_tab("/?course=vault")
  leap_to(tab, ["rust"])
  pick(tab, "Hop")
  tab.type("Your word", "rule")
  tab.press("enter")
  pick(tab, "Vault")
  expect tab.texts(css(".tile.resting .letter")) == ["R", "U", "S", "T"]
}

test "earlier days can be played, and tomorrow has to wait" {
  tab = open_tab("/")
  expect tab.is_disabled("The day after")
  leap_to(tab, ["rule"])
  tab.click("The day before")
  expect prompt(tab) == "Find a word 1 edit from NAME"
    and tab.address() == "/?course=hop&day=2027-02-28"
  tab.click("Feb 28, 2027")
  expect logged(tab) == ["RUDE → RULE"] and tab.address() == "/?course=hop"
}

test "midnight offers the new day, and leaves the trip that's open alone" {
  tab = open_tab("/")
  leap_to(tab, ["rule"])
  wait(16h)
  expect logged(tab) == ["RUDE → RULE"] and tab.is_visible("Mar 1, 2027")
  tab.click("The day after")
  expect prompt(tab) == "Find a word 1 edit from MORE" and tab.is_visible("Today")
}

test "the day is the player's own" {
  tab = open_blank_tab()
  tab.set_time_zone("Pacific/Honolulu")
  tab.visit("/")
  expect prompt(tab) == "Find a word 1 edit from NAME"
}

test "an address that makes no sense opens today's first course" {
  tab = open_tab("/?course=marathon&day=2027-02-31")
  expect prompt(tab) == "Find a word 1 edit from RUDE"
}

test "the keyboard can page back through a day that's finished" {
  tab = open_tab("/?day=2027-02-28")
  finish(tab, ["same", "case", "sea"])
  tab.visit("/")
  tab.press_in("The day before", "enter")
  tab.press("enter")
  expect tab.address() == "/?course=hop&day=2027-02-27"
}
