import test_tabs { BrowserTab, css, open_tab }
import ./helpers { leap_to, logged }

with test_tabs

fn in_bag(tab: BrowserTab) -> Text { tab.texts(css(".bag .key:not(.spent)")).join(" ") }

test "the bag marks what a leap would cost, loses it on the leap, and gets it back on Undo" {
  tab = open_tab("/")
  expect in_bag(tab) == "A B C D E G I L 2 M O R S U" and tab.is_visible("14 letters left")
  leap_to(tab, ["rule"])
  tab.type("Your word", "bull")
  expect tab.texts(css(".key.due")) == ["B", "L"] and tab.is_visible("13 letters left")
  leap_to(tab, ["bull"])
  expect in_bag(tab) == "A C D E G I M O R S U" and tab.is_visible("11 letters left")
  expect tab.texts(css(".keys:not(.bag) .key:not(.erase)")) == ["B", "U", "L", "L"]
  expect tab.is_disabled("L, 0 in the bag")
  tab.click("Undo")
  expect in_bag(tab) == "A B C D E G I L M O R S U"
}

test "a word can be tapped out, and a slip erased" {
  tab = open_tab("/")
  tab.click("Erase a letter")
  for label in ["R", "U", "M, 1 in the bag", "Erase a letter", "L, 2 in the bag", "E"] {
    tab.click(label)
  }

  expect tab.value("Your word") == "rule"
  tab.click("Leap")
  expect logged(tab) == ["RUDE → RULE"]
}

test "typing goes into the word wherever the focus is, but a shortcut doesn't" {
  tab = open_tab("/")
  tab.press("ctrl+c")
  tab.press("r")
  tab.press("u")
  tab.click("M, 1 in the bag")
  for key in ["backspace", "l", "e", "enter"] { tab.press(key) }
  expect logged(tab) == ["RUDE → RULE"]
}

test "Enter leaps to a word that was tapped out" {
  tab = open_tab("/")
  for label in ["R", "U", "L, 2 in the bag", "E"] { tab.click(label) }
  tab.press("enter")
  expect logged(tab) == ["RUDE → RULE"]
}

test "Enter leaps after a click on any kind of key, but presses a key that was tabbed to" {
  (begun, key, word) = each(
    ("rul", "E", "rule"),
    ("rude", "R, 1 in the bag", "ruder"),
    ("rules", "Erase a letter", "rule"),
  )
  tab = open_tab("/")
  tab.type("Your word", begun)
  if each(true, false) {
    tab.click(key)
    tab.press("enter")
    expect logged(tab) == ["RUDE → {word.upper_ascii()}"]
    expect tab.value("Your word") == "" and tab.is_focused("Your word")
  } else {
    tab.press_in(key, "enter")
    expect logged(tab).is_empty() and tab.value("Your word") == word
  }
}

test "the focus goes to the word even if the leap takes away the key that was clicked" {
  tab = open_tab("/")
  tab.type("Your word", "ru")
  tab.click("E")
  tab.press("enter")
  expect logged(tab) == ["RUDE → RUE"] and tab.is_focused("Your word")
}

test "the keyboard can carry on from a key that was clicked" {
  tab = open_tab("/")
  tab.click("R")
  for key in ["tab", "enter", "enter"] { tab.press(key) }
  expect tab.value("Your word") == "ruu"
}
