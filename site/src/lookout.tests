import test_tabs { BrowserTab, css, open_tab, wait }
import ./disk { Disk }
import ./helpers {
  QuietDisk, finish, leap_home, leap_to, logged, pick, report_now, reported, skip_frames, stars,
  undo_notice,
}

with test_tabs

const par_in_reach = "Par is in reach."
const report_on_able = "Par is in reach. 108 words get home, and 6 of them are within par."
const report_on_bull = "Home is in reach, but par isn't. 76 words get home, and none is within par."
const looking = "The lookout is looking…"

test "the report follows each leap, counts only for the last word, and costs no star" {
  tab = open_tab("/")
  expect reported(tab) == par_in_reach
  for (word, expected) in [
    ("rule", par_in_reach),
    ("able", report_on_able),
    ("beg", par_in_reach),
  ] {
    leap_to(tab, [word])
    expect reported(tab) == expected
  }

  leap_home(tab)
  expect stars(tab) == 3 and reported(tab) == ""
}

test "it says that it's looking until it knows, and typing and moves don't wait for that" {
  tab = open_tab("/")
  leap_to(tab, ["rule", "able"])
  tab.click("Undo")
  expect report_now(tab) == looking
  tab.type("Your word", "bull")
  tab.press("enter")
  expect logged(tab) == ["RUDE → RULE", "RULE → BULL"] and report_now(tab) == looking
  expect reported(tab) == report_on_bull
}

test "it ignores what's being typed" {
  tab = open_tab("/")
  leap_to(tab, ["rule", "bull"])
  always(
    () => report_now(tab) == report_on_bull,
    () => {
      for word in ["mud", "bag", "zzz"] { tab.type("Your word", word) }
      wait(1s)
    },
  )
}

// What's true of each trip that the next test visits, which it tells by the latest leap.
table truth(latest_leap: Text) -> Text {
  "RULE → ABLE" => report_on_able
  "RULE → BULL" => report_on_bull
  "BULL → MUD"  => "Dead end! There's no way home."
  else          => par_in_reach
}

fn truth_for(tab: BrowserTab) -> Text { truth(logged(tab).last() else "") }

test "it follows every move, tab, reload, day and course, and never shows an earlier report" {
  set_time_limit(2m)
  (tab, other) = (open_tab("/"), open_tab("/"))
  for each_tab in [tab, other] { skip_frames(each_tab) }
  always(
    () => ["", looking, truth_for(tab)].has(report_now(tab)),
    () => {
      leap_to(tab, ["rule", "bull", "mud"])
      expect reported(tab) == truth("BULL → MUD") and tab.count(css(".lookout.dead_end")) == 1
      for label in ["Undo", "Start over", "Undo", "The day before", "The day after"] {
        tab.click(label)
        expect reported(tab) == truth_for(tab)
      }

      for name in ["Vault", "Hop"] {
        pick(tab, name)
        expect reported(tab) == truth_for(tab)
      }

      expect reported(other) == report_on_bull
      other.click("Undo")
      leap_to(other, ["able"])
      expect reported(tab) == report_on_able
    },
  )

  tab.reload()
  expect reported(tab) == report_on_able
}

test "it can be switched off, which is remembered and leaves the trip alone" {
  tab = open_tab("/")
  expect tab.attribute("Lookout", "aria-checked") == "true"
  tab.click("Lookout")
  tab.reload()
  leap_to(tab, ["rule", "bull"])
  expect tab.attribute("Lookout", "aria-checked") == "false" and tab.count(css(".lookout")) == 0
  tab.click("Lookout")
  expect reported(tab) == report_on_bull and logged(tab) == ["RUDE → RULE", "RULE → BULL"]
}

test "the switch is the same in every tab, without a reload" {
  (hop, vault) = (open_tab("/"), open_tab("/?course=vault"))
  hop.click("Lookout")
  expect vault.attribute("Lookout", "aria-checked") == "false" and vault.count(css(".lookout")) == 0
  vault.click("Lookout")
  expect reported(hop) == par_in_reach and reported(vault) == par_in_reach
}

test "hints, stars and the copied result are the same whether it's on or off" {
  tab = open_tab("/")
  if each(false, true) { tab.click("Lookout") }
  leap_to(tab, ["ride", "dime"])
  for _ in 0..4 { tab.click("Hint") }
  expect tab.is_visible("Try DOES.")
  finish(tab, ["does"])
  tab.click("Copy result")
  expect (tab.copied() else "").lines().get(5) == "★★☆ 7 letters, par 7"
}

fn gone_back_from(route: [Str]) -> BrowserTab {
  tab = open_tab("/")
  skip_frames(tab)
  leap_to(tab, route)
  tab.click("Back to par")
  tab
}

test "Back to par is offered just where par is known to be lost, while the lookout is on" {
  set_time_limit(2m)
  tab = open_tab("/")
  skip_frames(tab)
  (route, offers) = each(("rule able beg", [0, 0, 0, 0]), ("rule bull bag", [0, 1, 1, 1]))
  for i, offered in offers {
    if route.words().list().get(i) is some(word) { leap_to(tab, [word]) } else { leap_home(tab) }
    expect tab.count(css("button", text: "Back to par")) == offered
    tab.click("Lookout")
    expect tab.count(css("button", text: "Back to par")) == 0
    tab.click("Lookout")
  }
}

test "Back to par from a result keeps its stars, can be undone, and is saved" {
  tab = open_tab("/")
  finish(tab, ["rule", "bull", "bag"])
  expect tab.is_visible("9 letters spent, and par is 7") and stars(tab) == 2
  tab.click("Back to par")
  expect logged(tab) == ["RUDE → RULE"] and tab.is_visible("Spent 1 · Par 7") and stars(tab) == 2
  expect tab.is_visible(undo_notice) and reported(tab) == par_in_reach
  tab.click("Undo")
  expect logged(tab).size == 4 and tab.is_visible("9 letters spent, and par is 7")

  // The lookout is still looking when this is pressed.
  tab.click("Back to par")
  tab.reload()
  expect logged(tab) == ["RUDE → RULE"] and not tab.is_visible(undo_notice)
  tab.click("Undo")
  expect logged(tab).is_empty()
}

test "a dead end, its hint and Back to par cost no star" {
  set_time_limit(2m)
  tab = open_tab("/?course=moonshot")
  skip_frames(tab)
  leap_to(tab, ["sound", "son"])
  expect reported(tab) == par_in_reach
  for word in ["mind", "model"] {
    leap_to(tab, [word])
    expect reported(tab).starts_with("Dead end! There's no way home.")
  }

  tab.click("Hint")
  expect tab.is_visible("There's no way home from here. Undo a leap.")
  tab.click("Back to par")
  expect logged(tab) == ["MOUND → SOUND", "SOUND → SON"] and tab.is_visible("Spent 1 · Par 14")
  finish(tab, ["snap", "aid", "needle"])
  expect tab.is_visible("14 letters spent, and par is 14") and stars(tab) == 3
}

test "Back to par stops where par needs a less common word" {
  tab = open_tab("/?course=moonshot")
  skip_frames(tab)
  leap_to(tab, ["sound", "son", "mole", "match"])
  tab.click("Back to par")
  expect logged(tab).last() == "SON → MOLE"
  expect reported(tab) == "Par is in reach. A less common word is needed."
}

test "a hint or the switch doesn't end the chance to undo Back to par" {
  tab = gone_back_from(["rule", "bull", "bag"])
  tab.click("Hint")
  tab.click("Lookout")
  open_tab("/").click("Hint")
  expect tab.is_visible(undo_notice)
  tab.click("Undo")
  expect logged(tab).size == 3 and not tab.is_visible(undo_notice)
  tab.click("Undo")
  expect logged(tab).size == 2
}

test "the chance to undo Back to par ends at a leap, or on opening another puzzle" {
  tab = gone_back_from(["rule", "bull", "bag"])
  if each(true, false) {
    leap_to(tab, ["able"])
    tab.click("Undo")
  } else {
    for label in ["The day before", "The day after"] { tab.click(label) }
  }

  expect logged(tab) == ["RUDE → RULE"] and not tab.is_visible(undo_notice)
  tab.click("Undo")
  expect logged(tab).is_empty()
}

test "Undo of Back to par in a tab that missed any change catches up, and saves nothing"
    with Disk = QuietDisk {} {
  set_time_limit(2m)
  tab = gone_back_from(["rule", "bull"])
  other = open_tab("/")
  (steps, log) = each(
    ("able", "RUDE → RULE, RULE → ABLE"),
    ("able,Undo", "RUDE → RULE"),
    ("Undo", ""),
    ("Undo,rule", "RUDE → RULE"),
    ("Start over,Undo", "RUDE → RULE"),
    ("bull,Back to par", "RUDE → RULE"),
  )
  for step in steps.split(',') {
    if step[0] is 'a'..='z' { leap_to(other, [step]) } else { other.click(step) }
  }

  saved = copy Disk.files
  tab.click("Undo")
  expect logged(tab).join(", ") == log and reported(tab) == truth_for(tab)
  expect tab.is_visible("This trip had changed in another tab. Here's how it stands now.")
  expect Disk.files == saved and not tab.is_visible(undo_notice)
}

test "Back to par in a tab that's behind takes back none of the leaps that it missed"
    with Disk = QuietDisk {} {
  tab = open_tab("/")
  leap_to(tab, ["rule", "bull"])
  newer = `{"route":["rule","able"]}`
  Disk.files["2027-03-01 hop"] = newer
  tab.click("Back to par")
  expect reported(tab) == report_on_able and Disk.files.get("2027-03-01 hop") == newer
  expect not tab.is_visible(undo_notice)
}

test "Back to par and its Undo work even if nothing can be saved"
    with Disk = QuietDisk { can_write: false } {
  tab = gone_back_from(["rule", "bull", "bag"])
  expect logged(tab).size == 1
  tab.click("Undo")
  expect logged(tab).size == 3
}

test "the longest reports are in view with the word field, and don't move it when they come" {
  set_time_limit(2m)
  tab = open_tab("/?course=moonshot")
  tab.resize(each(360, 900), 640)
  skip_frames(tab)
  leap_to(tab, ["sound", "son"])
  for (third, fourth) in [("mole", "match"), ("mind", "model")] {
    leap_to(tab, [third, fourth])
    (box, field) = (tab.bounding_box(css(".lookout")), tab.bounding_box("Your word"))
    expect 0.0 <= box.y and box.y + box.height <= field.y and field.y + field.height <= 640.0
    expect not tab.overflows_horizontally(css("html"))
    tab.click("Undo")
    expect tab.bounding_box(css(".lookout")).height == box.height
    tab.click("Undo")
  }
}
