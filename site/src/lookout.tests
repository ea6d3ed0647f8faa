import test_tabs { css, open_tab, wait }
import ./disk { Disk }
import ./helpers {
  QuietDisk, finish, leap_home, leap_to, logged, par_in_reach, pick, report_now, report_on_able,
  report_on_bull, reported, skip_frames, stars, true_report, undo_notice,
}

with test_tabs

const looking = "The lookout is looking…"

test "the report follows each leap, counts only for the last word, and costs no star" {
  tab = open_tab("/")
  expect reported(tab) == par_in_reach
  for (word, expected) in [
    ("rule", par_in_reach),
    ("able", report_on_able),
    ("beg", par_in_reach),
  ] {
    leap_to(tab, [word])
    expect reported(tab) == expected
  }

  leap_home(tab)
  expect stars(tab) == 3 and reported(tab) == ""
}

test "it says that it's looking until it knows, and typing and moves don't wait for that" {
  tab = open_tab("/")
  leap_to(tab, ["rule", "able"])
  tab.click("Undo")
  expect report_now(tab) == looking
  tab.type("Your word", "bull")
  tab.press("enter")
  expect logged(tab) == ["RUDE → RULE", "RULE → BULL"] and report_now(tab) == looking
  expect reported(tab) == report_on_bull
}

test "it ignores what's being typed" {
  tab = open_tab("/")
  leap_to(tab, ["rule", "bull"])
  always(
    () => report_now(tab) == report_on_bull,
    () => {
      for word in ["mud", "bag", "zzz"] { tab.type("Your word", word) }
      wait(1s)
    },
  )
}

test "it follows every move, tab, reload, day and course, and never shows an earlier report" {
  set_time_limit(2m)
  (tab, other) = (open_tab("/"), open_tab("/"))
  for each_tab in [tab, other] { skip_frames(each_tab) }
  always(
    () => ["", looking, true_report(tab)].has(report_now(tab)),
    () => {
      leap_to(tab, ["rule", "bull", "mud"])
      expect reported(tab) == "Dead end! There's no way home."
        and tab.count(css(".lookout.dead_end")) == 1
      for label in ["Undo", "Start over", "Undo", "The day before", "The day after"] {
        tab.click(label)
        expect reported(tab) == true_report(tab)
      }

      for name in ["Vault", "Hop"] {
        pick(tab, name)
        expect reported(tab) == true_report(tab)
      }

      expect reported(other) == report_on_bull
      other.click("Undo")
      leap_to(other, ["able"])
      expect reported(tab) == report_on_able
    },
  )

  tab.reload()
  expect reported(tab) == report_on_able
}

test "it can be switched off, which is remembered and leaves the trip alone" {
  tab = open_tab("/")
  expect tab.attribute("Lookout", "aria-checked") == "true"
  tab.click("Lookout")
  tab.reload()
  leap_to(tab, ["rule", "bull"])
  expect tab.attribute("Lookout", "aria-checked") == "false" and tab.count(css(".lookout")) == 0
  tab.click("Lookout")
  expect reported(tab) == report_on_bull and logged(tab) == ["RUDE → RULE", "RULE → BULL"]
}

test "the switch is the same in every tab, without a reload" {
  (hop, vault) = (open_tab("/"), open_tab("/?course=vault"))
  hop.click("Lookout")
  expect vault.attribute("Lookout", "aria-checked") == "false" and vault.count(css(".lookout")) == 0
  vault.click("Lookout")
  expect reported(hop) == par_in_reach and reported(vault) == par_in_reach
}

test "hints, stars and the copied result are the same whether it's on or off" {
  tab = open_tab("/")
  if each(false, true) { tab.click("Lookout") }
  leap_to(tab, ["ride", "dime"])
  for _ in 0..4 { tab.click("Hint") }
  expect tab.is_visible("Try DOES.")
  finish(tab, ["does"])
  tab.click("Copy result")
  expect (tab.copied() else "").lines().get(5) == "★★☆ 7 letters, par 7"
}

test "Back to par is offered just where par is known to be lost, while the lookout is on" {
  set_time_limit(2m)
  tab = open_tab("/")
  skip_frames(tab)
  (route, offers) = each(("rule able beg", [0, 0, 0, 0]), ("rule bull bag", [0, 1, 1, 1]))
  for i, offered in offers {
    if route.words().list().get(i) is some(word) { leap_to(tab, [word]) } else { leap_home(tab) }
    expect tab.count(css("button", text: "Back to par")) == offered
    tab.click("Lookout")
    expect tab.count(css("button", text: "Back to par")) == 0
    tab.click("Lookout")
  }
}

test "a dead end, its hint and Back to par cost no star" {
  set_time_limit(2m)
  tab = open_tab("/?course=moonshot")
  skip_frames(tab)
  leap_to(tab, ["sound", "son"])
  expect reported(tab) == par_in_reach
  for word in ["mind", "model"] {
    leap_to(tab, [word])
    expect reported(tab).starts_with("Dead end! There's no way home.")
  }

  tab.click("Hint")
  expect tab.is_visible("There's no way home from here. Undo a leap.")
  tab.click("Back to par")
  expect logged(tab) == ["MOUND → SOUND", "SOUND → SON"] and tab.is_visible("Spent 1 · Par 14")
  finish(tab, ["snap", "aid", "needle"])
  expect tab.is_visible("14 letters spent, and par is 14") and stars(tab) == 3
}

test "Back to par stops where par needs a less common word" {
  tab = open_tab("/?course=moonshot")
  skip_frames(tab)
  leap_to(tab, ["sound", "son", "mole", "match"])
  tab.click("Back to par")
  expect logged(tab).last() == "SON → MOLE"
  expect reported(tab) == "Par is in reach. A less common word is needed."
}

test "Back to par in a tab that's behind takes back none of the leaps that it missed"
    with Disk = QuietDisk {} {
  tab = open_tab("/")
  leap_to(tab, ["rule", "bull"])
  newer = `{"route":["rule","able"]}`
  Disk.files["2027-03-01 hop"] = newer
  tab.click("Back to par")
  expect reported(tab) == report_on_able and Disk.files.get("2027-03-01 hop") == newer
  expect not tab.is_visible(undo_notice)
}
