import test_tabs { css, open_tab, role }

expect example.is_complete()

test "the help shows a whole trip, and closes on the game as it was" with test_tabs {
  tab = open_tab("/")
  tab.type("Your word", "rul")
  tab.click("How to play")
  expect tab.texts(css("dialog .made b")) == ["CAT → COT", "COT → COWS", "COWS → CAT"]
  expect tab.texts(css("dialog ul b"))[3..] == ["The lookout", "Back to par", "Hints", "Copy link"]
  each(tab.press("escape"), tab.click("Let's leap"))
  expect tab.count(role(:dialog)) == 0 and tab.value("Your word") == "rul"
}
