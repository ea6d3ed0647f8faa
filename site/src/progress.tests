import test_tabs { BrowserTab, css, open_blank_tab }
import ./helpers { leap_to, logged, prompt, stars }

with test_tabs

const two_days =
  `{"attempts":{"2027-03-01 hop":{"route":["rule","able","beg","rude"],"best_stars":3},`
    + `"2027-02-28 hop":{"route":["same"],"had_hint":true,"best_stars":1}}}`

fn open_with(progress: Str) -> BrowserTab {
  tab = open_blank_tab()
  tab.store(:local, "progress", progress)
  tab.visit("/")
  tab
}

test "an entry with nine stars opens as unplayed, and doesn't hide the one beside it" {
  tab = open_with(two_days.replace(`"best_stars":1`, `"best_stars":9`))
  expect tab.is_visible("Home again!") and stars(tab) == 3
  tab.click("The day before")
  expect prompt(tab) == "Find a word 1 edit from NAME" and stars(tab) == 0
  leap_to(tab, ["same"])
  tab.reload()
  expect logged(tab) == ["NAME → SAME"]
  tab.visit("/")
  expect tab.is_visible("Home again!") and stars(tab) == 3
}
