import test_tabs { BrowserTab, css, open_tab, wait }
import ./helpers { leap_home, leap_to, logged, reported, stars }

with test_tabs

const at_par = "Par is in reach."
const on_able = "Par is in reach. 108 words get home, and 6 of them are within par."
const on_bull = "Home is in reach, but par isn't. 76 words get home, and none is within par."
const looking = "The lookout is looking…"

fn shown(tab: BrowserTab) -> Text { tab.texts(css(".lookout [role=status] p")).join(" ").trim() }

test "the report follows each leap, counts only for the last word, and costs no star" {
  tab = open_tab("/")
  expect reported(tab) == at_par
  for (word, expected) in [("rule", at_par), ("able", on_able), ("beg", at_par)] {
    leap_to(tab, [word])
    expect reported(tab) == expected
  }

  leap_home(tab)
  expect stars(tab) == 3 and reported(tab) == ""
}

test "it says that it's looking until it knows, and typing and moves don't wait for that" {
  tab = open_tab("/")
  leap_to(tab, ["rule", "able"])
  tab.click("Undo")
  expect shown(tab) == looking
  tab.type("Your word", "bull")
  tab.press("enter")
  expect logged(tab) == ["RUDE → RULE", "RULE → BULL"] and shown(tab) == looking
  expect reported(tab) == on_bull
}

test "it ignores what's being typed" {
  tab = open_tab("/")
  leap_to(tab, ["rule", "bull"])
  always(
    () => shown(tab) == on_bull,
    () => {
      for word in ["mud", "bag", "zzz"] { tab.type("Your word", word) }
      wait(1s)
    },
  )
}

// What's true of each trip that the next test visits, which it tells by the latest leap.
table truth(latest_leap: Text) -> Text {
  "RULE → ABLE" => on_able
  "RULE → BULL" => on_bull
  "BULL → MUD"  => "Dead end! There's no way home."
  else          => at_par
}

fn truth_for(tab: BrowserTab) -> Text { truth(logged(tab).last() else "") }

test "it follows every move, tab, reload, day and course, and never shows an earlier report" {
  set_time_limit(2m)
  (tab, other) = (open_tab("/"), open_tab("/"))
  for each_tab in [tab, other] { each_tab.set_frame_rate(4) }
  always(
    () => ["", looking, truth_for(tab)].has(shown(tab)),
    () => {
      leap_to(tab, ["rule", "bull", "mud"])
      expect reported(tab) == truth("BULL → MUD") and tab.count(css(".lookout.dead_end")) == 1
      for label in ["Undo", "Start over", "Undo", "The day before", "The day after"] {
        tab.click(label)
        expect reported(tab) == truth_for(tab)
      }

      for name in ["Vault", "Hop"] {
        tab.click(css("[role=tab] b", text: name))
        expect reported(tab) == truth_for(tab)
      }

      expect reported(other) == on_bull
      other.click("Undo")
      leap_to(other, ["able"])
      expect reported(tab) == on_able
    },
  )

  tab.reload()
  expect reported(tab) == on_able
}

test "it can be switched off, which is remembered and leaves the trip alone" {
  tab = open_tab("/")
  expect tab.attribute("Lookout", "aria-checked") == "true"
  tab.click("Lookout")
  tab.reload()
  leap_to(tab, ["rule", "bull"])
  expect tab.attribute("Lookout", "aria-checked") == "false" and tab.count(css(".lookout")) == 0
  tab.click("Lookout")
  expect reported(tab) == on_bull and logged(tab) == ["RUDE → RULE", "RULE → BULL"]
}

test "hints, stars and the copied result are the same whether it's on or off" {
  tab = open_tab("/")
  if each(false, true) { tab.click("Lookout") }
  leap_to(tab, ["ride", "dime"])
  for _ in 0..4 { tab.click("Hint") }
  expect tab.is_visible("Try DOES.")
  leap_to(tab, ["does"])
  leap_home(tab)
  tab.click("Copy result")
  expect (tab.copied() else "").lines().get(5) == "★★☆ 7 letters, par 7"
}
