import test_tabs { css, open_blank_tab, open_tab, wait }
import ./helpers { leap_to, logged }

with test_tabs

test "a trip is still there after a reload, even in midair" {
  tab = open_tab("/")
  leap_to(tab, ["rule"])
  tab.type("Your word", "bull")
  tab.press("enter")
  tab.reload()
  expect logged(tab) == ["RUDE → RULE", "RULE → BULL"] and tab.is_visible("11 letters left")
}

test "two tabs share one trip" {
  (first, second) = (open_tab("/"), open_tab("/"))
  leap_to(first, ["rule"])
  second.type("Your word", "bull")
  second.press("enter")
  wait(500ms)
  expect logged(first).size == 2
  first.click("Undo")
  expect logged(second) == ["RUDE → RULE"]
  expect second.attribute(css(".jumper"), "transform") == "translate(235.3 326.0)"
}

test "a saved trip is kept only as far as it follows the rules" {
  tab = open_blank_tab()
  tab.store(
    :local,
    "progress",
    `{"attempts":{"2027-03-01 hop":{"route":["rule","zebra","soil","rude"]}}}`,
  )
  tab.visit("/")
  expect logged(tab) == ["RUDE → RULE"]
  leap_to(tab, ["bull"])
  expect logged(tab) == ["RUDE → RULE", "RULE → BULL"]
}

test "the game can be played if what's stored is nonsense" {
  tab = open_blank_tab()
  tab.store(:local, "progress", "nonsense")
  tab.visit("/")
  leap_to(tab, ["rule"])
  expect logged(tab) == ["RUDE → RULE"]
}

test "the game can be played if nothing can be stored" {
  tab = open_tab("/")
  tab.set_storage_full(true)
  leap_to(tab, ["rule", "bull"])
  expect logged(tab) == ["RUDE → RULE", "RULE → BULL"]
}

test "a tab that slept through another's finish doesn't erase its stars" {
  tab = open_tab("/")
  finished = `{"attempts":{"2027-03-01 hop":{"route":["rule","able","beg","rude"],"best_stars":3}}}`
  tab.store(:local, "progress", finished, is_heard: false)
  leap_to(tab, ["crude"])
  tab.reload()
  expect logged(tab) == ["RUDE → CRUDE"] and tab.texts(css(".stars")) == ["★★★"]
}

test "a tab that slept through play on other days and courses leaves their trips and stars alone" {
  tab = open_tab("/")
  elsewhere = """
    \{"attempts":\{
      "2027-03-01 vault":\{"route":["rust"],"had_hint":true,"best_stars":2},
      "2027-03-01 moonshot":\{"route":["sound","son"],"best_stars":1},
      "2027-02-28 hop":\{"route":["same"],"best_stars":3}
    }}
    """
  tab.store(:local, "progress", elsewhere, is_heard: false)
  leap_to(tab, ["rule"])
  tab.click("Hint")
  tab.click("Start over")

  tab.visit("/?course=vault")
  expect logged(tab) == ["CRUST → RUST"]
  expect tab.texts(css("[role=tab] small")) == ["4 leaps", "★★☆", "★☆☆"]
  tab.visit("/?course=moonshot")
  expect logged(tab) == ["MOUND → SOUND", "SOUND → SON"]
  tab.visit("/?day=2027-02-28")
  expect logged(tab) == ["NAME → SAME"]
  expect tab.texts(css("[role=tab] small")) == ["★★★", "5 leaps", "6 leaps"]
}

test "tabs that leap in different courses at once each keep their own trip" {
  tabs = [open_tab("/"), open_tab("/?course=vault"), open_tab("/?day=2027-02-28")]
  for i, word in ["rule", "rust", "same"] { tabs[i].type("Your word", word) }
  for tab in tabs { tab.press_in("Your word", "enter") }
  for tab in tabs { tab.reload() }
  expect tabs.flat_map(tab => logged(tab)) == ["RUDE → RULE", "CRUST → RUST", "NAME → SAME"]
}
