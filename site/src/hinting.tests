import test_tabs { BrowserTab, css, open_tab }
import ./disk { Disk }
import ./helpers {
  QuietDisk, finish, leap_home, leap_to, logged, par_route, pick, skip_frames, stars,
}

with test_tabs

fn hint_shown(tab: BrowserTab) -> Text { tab.texts(css(".hint")).join("") }

// Asks for hints until the whole word is out.
fn hinted_word(tab: BrowserTab) -> Text {
  while not tab.is_disabled("Hint") { tab.click("Hint") }
  hint_shown(tab).replace("Try ", "").replace(".", "")
}

test "each press gives one more letter, and the hint goes when the frog moves on" {
  tab = open_tab("/")
  tab.click("Hint")
  expect hint_shown(tab) == "Try a word of 4 letters that begins with R."
  tab.click("Hint")
  expect hint_shown(tab) == "Try a word of 4 letters that begins with RU."
  expect hinted_word(tab) == "RULE"
  leap_to(tab, ["rule"])
  expect hint_shown(tab) == "" and not tab.is_disabled("Hint")
}

test "a hint comes back when the frog does, until a reload" {
  two_letters = "Try a word of 4 letters that begins with RU."
  tab = open_tab("/")
  for _ in 0..2 { tab.click("Hint") }
  expect hint_shown(tab) == two_letters
  leap_to(tab, ["crude"])
  expect hint_shown(tab) == ""
  tab.click("Undo")
  expect hint_shown(tab) == two_letters
  pick(tab, "Vault")
  expect hint_shown(tab) == ""
  pick(tab, "Hop")
  expect hint_shown(tab) == two_letters
  tab.click("Hint")
  expect hint_shown(tab) == "Try a word of 4 letters that begins with RUL."
  tab.reload()
  expect hint_shown(tab) == ""
}

test "hints lead home from a route of the player's own" {
  set_time_limit(2m)
  (course, first_word, leaps_between) =
    each(("hop", "crude", 2), ("vault", "crusty", 3), ("moonshot", "hound", 4))
  tab = open_tab("/?course={course}")
  skip_frames(tab)
  leap_to(tab, [first_word])
  for _ in 0..leaps_between { leap_to(tab, [hinted_word(tab)]) }
  expect tab.is_disabled("Hint")
  leap_home(tab)
  expect tab.is_visible("Home again!")
}

test "a hint says so if there's no way home" {
  tab = open_tab("/")
  leap_to(tab, ["dude", "dare"])
  tab.click("Hint")
  expect hint_shown(tab) == "There's no way home from here. Undo a leap."
  expect tab.is_disabled("Hint")
}

test "a search that's too long gives up, and doesn't say that there's no way home" {
  set_time_limit(2m)
  tab = open_tab("/?course=moonshot&day=2027-01-06")
  leap_to(tab, ["sore", "rose"])
  tab.click("Hint")
  expect hint_shown(tab)
    == "No way home has turned up, though there may be one. Try undoing a leap."
}

test "a search that gives up costs no star" {
  set_time_limit(2m)
  tab = open_tab("/?course=moonshot&day=2027-01-06")
  skip_frames(tab)
  leap_to(tab, ["sore", "rose"])
  tab.click("Hint")
  expect hint_shown(tab).starts_with("No way home has turned up")
  tab.click("Start over")
  finish(tab, ["share", "sure", "clue", "bed", "pretty"])
  expect tab.texts(css(".stars")) == ["★★★"]
}

test "a hint is held against the player exactly when it helps with a word" {
  set_time_limit(2m)
  (puzzle, route, answer, is_charged) = each(
    ("2027-03-01 hop", "rule", "Try a word", true),
    ("2027-03-01 hop", "crude", "Try a word", true),
    ("2027-03-01 hop", "dude dare", "There's no way home", false),
    ("2027-03-22 moonshot", "stock stoat", "Try a word", true),
    ("2027-01-26 moonshot", "shale", "Try a word", true),
    ("2027-02-20 moonshot", "harp harry lards", "There's no way home", false),
    ("2027-01-06 moonshot", "sore rose", "No way home has turned up", false),
  )
  tab = open_tab("/?day={puzzle.replace(" ", "&course=")}")
  skip_frames(tab)
  leap_to(tab, route.words().list())
  tab.click("Hint")
  expect hint_shown(tab).starts_with(answer)
  expect tab.stored_file("progress/{puzzle}")?.text().contains(`"had_hint":true`) == is_charged
}

test "a free hint doesn't clear one that has been counted" {
  tab = open_tab("/")
  tab.click("Hint")
  leap_to(tab, ["dude", "dare"])
  tab.click("Hint")
  tab.click("Start over")
  finish(tab, par_route)
  expect tab.is_visible("With a hint") and stars(tab) == 2
}

test "a tab that's behind catches up, and doesn't report a dead end that the frog has left"
    with Disk = QuietDisk {} {
  tab = open_tab("/")
  leap_to(tab, ["dude", "dare"])
  Disk.files["2027-03-01 hop"] = `{"route":["rule"]}`
  tab.click("Hint")
  expect logged(tab) == ["RUDE → RULE"] and hint_shown(tab) == ""
}

test "a hint keeps par in reach, with a less common word if it takes one" {
  (route, word) = each(("ride dime", "DOES"), ("rule sure", "URGED"))
  tab = open_tab("/")
  leap_to(tab, route.words().list())
  expect hinted_word(tab) == word
  finish(tab, [word])
  expect tab.is_visible("7 letters spent, and par is 7") and stars(tab) == 2
}
