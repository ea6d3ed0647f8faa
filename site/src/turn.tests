import test_tabs { css, open_tab }
import ./disk { Disk }
import ./helpers { QuietDisk, leap_home, leap_to, logged }

with test_tabs

test "a tab that slept through another's finish doesn't erase its trip or its stars"
    with Disk = QuietDisk {} {
  tab = open_tab("/")
  Disk.files["2027-03-01 hop"] = `{"route":["rule","able","beg","rude"],"best_stars":3}`
  leap_to(tab, ["crude"])
  tab.reload()
  expect logged(tab) == ["RUDE → RULE", "RULE → ABLE", "ABLE → BEG", "BEG → RUDE"]
  expect tab.texts(css(".stars")) == ["★★★"]
}

test "a tab that missed only another's hint can leap home, and the hint still counts"
    with Disk = QuietDisk {} {
  tab = open_tab("/")
  leap_to(tab, ["rule", "able", "beg"])
  Disk.files["2027-03-01 hop"] = `{"route":["rule","able","beg"],"had_hint":true}`
  leap_home(tab)
  expect tab.texts(css(".stars")) == ["★★☆"]
}

test "a hint in a tab that missed another's leaps doesn't erase them" with Disk = QuietDisk {} {
  tab = open_tab("/")
  Disk.files["2027-03-01 hop"] = `{"route":["rule","able","beg"]}`
  tab.click("Hint")
  tab.reload()
  expect logged(tab) == ["RUDE → RULE", "RULE → ABLE", "ABLE → BEG"]
}

test "whatever is pressed in a tab that's behind, it catches up and saves nothing"
    with Disk = QuietDisk {} {
  button = each("Leap", "Undo", "Hint", "Start over")
  (route, log) =
    each(("", ""), (`"crude"`, "RUDE → CRUDE"), (`"rule","able"`, "RUDE → RULE, RULE → ABLE"))
  tab = open_tab("/")
  leap_to(tab, ["rule"])
  tab.type("Your word", "bull")
  newer = `{"route":[ROUTE],"had_hint":false,"best_stars":0}`.replace("ROUTE", route)
  Disk.files["2027-03-01 hop"] = newer
  tab.click(button)
  expect Disk.files.get("2027-03-01 hop") == newer
  expect logged(tab).join(", ") == log and tab.count(css(".tile .caption")) == 0
  expect tab.value("Your word") == "bull"
  expect tab.is_visible("This trip had changed in another tab. Here's how it stands now.")
}

test "a tab that missed its storage being wiped or damaged can still be played"
    with Disk = QuietDisk {} {
  tab = open_tab("/")
  leap_to(tab, ["rule"])

  // A tab carries on from its last good value if what's stored can't be read.
  (stored, log) =
    each((none, "RUDE → CRUDE, CRUDE → RIDE"), (some("nonsense"), "RUDE → RULE, RULE → BULL"))
  Disk.files.clear()
  if stored is some(text) { Disk.files["2027-03-01 hop"] = text }
  Disk.can_write = each(true, false)
  leap_to(tab, ["bull", "crude", "ride"])
  expect logged(tab).join(", ") == log
}

test "a tab that slept through play on other days and courses leaves their trips and stars alone"
    with Disk = QuietDisk {} {
  tab = open_tab("/")
  Disk.files["2027-03-01 vault"] = `{"route":["rust"],"had_hint":true,"best_stars":2}`
  Disk.files["2027-03-01 moonshot"] = `{"route":["sound","son"],"best_stars":1}`
  Disk.files["2027-02-28 hop"] = `{"route":["same"],"best_stars":3}`
  leap_to(tab, ["rule"])
  tab.click("Hint")
  tab.click("Start over")

  tab.visit("/?course=vault")
  expect logged(tab) == ["CRUST → RUST"]
  expect tab.texts(css("[role=tab] small")) == ["4 leaps", "★★☆", "★☆☆"]
  tab.visit("/?course=moonshot")
  expect logged(tab) == ["MOUND → SOUND", "SOUND → SON"]
  tab.visit("/?day=2027-02-28")
  expect logged(tab) == ["NAME → SAME"]
  expect tab.texts(css("[role=tab] small")) == ["★★★", "5 leaps", "6 leaps"]
}
