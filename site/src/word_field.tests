import test_tabs { css, open_tab }
import ./helpers { leap_to, logged, prompt, verdict }

with test_tabs

test "a refused word stays in the field, and costs nothing" {
  tab = open_tab("/")
  (word, reason) = each(
    ("rude", "Too low. RUDE is 0 edits from RUDE, and this leap has to be 1."),
    ("role", "Too high. ROLE is 2 edits from RUDE, and this leap has to be 1."),
    ("rune", "Right height, but the bag is short of N."),
    ("rudo", "RUDO isn't in the word list."),
  )
  leap_to(tab, [word])
  expect verdict(tab) == reason and tab.count(css(".verdict.refused")) == 1
  expect tab.value("Your word") == word and logged(tab).is_empty()
}

test "capitals and stray spaces don't matter, and Enter leaps" {
  tab = open_tab("/")
  tab.type("Your word", " Rule ")
  tab.press("enter")
  expect logged(tab) == ["RUDE → RULE"] and tab.value("Your word") == ""
}

test "a refusal doesn't follow the frog when another tab moves it" {
  (first, second) = (open_tab("/"), open_tab("/"))
  leap_to(first, ["bull"])
  leap_to(second, ["rule", "bull", "soil"])
  expect verdict(first) == "Just right! It costs R, U, D and E."
  expect first.count(css(".verdict.clear")) == 1
}

test "the field takes six tapped letters, and keeps them through a hint but not through Undo" {
  tab = open_tab("/")
  leap_to(tab, ["rule"])
  for _ in 0..7 { tab.click("U") }
  expect tab.value("Your word") == "uuuuuu"
  tab.click("Hint")
  expect tab.value("Your word") == "uuuuuu"
  tab.click("Undo")
  expect prompt(tab) == "Find a word 1 edit from RUDE" and tab.value("Your word") == ""
}

test "erasing takes a whole character, even one that isn't English" {
  tab = open_tab("/")
  tab.type("Your word", "café")
  tab.click("Erase a letter")
  expect tab.value("Your word") == "caf"
}
