import test_tabs { css, open_tab }
import ./helpers { finish, leap_home, leap_to, logged, prompt, skip_frames, verdict }

with test_tabs

test "a round trip is played from start to finish, and each leap is logged" {
  tab = open_tab("/")
  expect prompt(tab) == "Find a word 1 edit from RUDE"
  leap_to(tab, ["rule", "bull"])
  expect prompt(tab) == "Find a word 3 edits from BULL" and tab.is_visible("Leap 3 of 4")
  expect tab.is_visible("It also has to be 4 edits from RUDE, for the leap home.")
  expect tab.texts(css(".logbook .ahead b")) == ["3 edits", "4 edits"]
    and tab.is_visible("back to RUDE")
  expect tab.name_of(css(".made:nth-child(2) .script"))
    == "swap R for B, keep U, keep L, swap E for L"
  leap_to(tab, ["soil"])
  expect prompt(tab) == "Land on RUDE, 4 edits from SOIL"
  leap_home(tab)
  expect tab.is_visible("Home again!")
  expect logged(tab) == ["RUDE → RULE", "RULE → BULL", "BULL → SOIL", "SOIL → RUDE"]
  expect tab.texts(css(".made small"))
    == ["1 edit, paid L", "2 edits, paid B L", "3 edits, paid S O I", "4 edits, paid R U D E"]
}

test "the edits are shown before the leap is made" {
  tab = open_tab("/")
  leap_to(tab, ["crude"])
  tab.type("Your word", "ride")
  expect verdict(tab) == "Just right! It costs I."
  expect tab.name_of(css(".verdict .script")) == "drop C, keep R, swap U for I, keep D, keep E"
  expect tab.texts(css(".verdict .swapped > span")) == ["U", "I"]
  expect logged(tab) == ["RUDE → CRUDE"]
}

test "a word at the wrong height shows its edits, and marks nothing in the bag" {
  tab = open_tab("/")
  tab.type("Your word", "role")
  expect tab.name_of(css(".verdict .script")) == "keep R, swap U for O, swap D for L, keep E"
  expect tab.count(css(".key.due")) == 0
}

test "a jumper that's too near home is warned, then stuck, and Undo frees it" {
  tab = open_tab("/")
  leap_to(tab, ["rule", "bull"])
  tab.type("Your word", "mud")
  expect verdict(tab)
    == "It costs M and D, but home is then 2 edits away, and the last leap has to be 4."
  finish(tab, ["mud"])
  expect verdict(tab)
    == "Too low. RUDE is 2 edits from MUD, and this leap has to be 4. Undo a leap, and try another word."
  tab.click("Undo")
  finish(tab, ["soil"])
  expect tab.is_visible("Home again!")
}

test "Start over takes back every leap" {
  tab = open_tab("/")
  expect tab.is_disabled("Undo") and tab.is_disabled("Start over")
  leap_to(tab, ["rule", "bull"])
  tab.click("Start over")
  expect logged(tab).is_empty() and prompt(tab) == "Find a word 1 edit from RUDE"
}

test "the longest course fits a phone, and the keys stay put whatever the verdict says" {
  set_time_limit(2m)
  tab = open_tab("/?course=moonshot&day=2027-02-28")
  tab.resize(each(360, 390, 1280), 700)
  skip_frames(tab)
  leap_to(tab, ["couch", "mouth", "moon"])
  top_of_keys = tab.bounding_box(css(".bag")).y - tab.bounding_box(css(".pond")).y
  for word in ["noodle", "strand", "moo", "hounds"] {
    tab.type("Your word", word)
    expect tab.bounding_box(css(".bag")).y - tab.bounding_box(css(".pond")).y == top_of_keys
    expect not tab.overflows_horizontally(css("html"))
  }
}

test "clicking and typing at random breaks nothing" {
  set_time_limit(2m)
  open_tab("/").run_random_steps(60)
}
