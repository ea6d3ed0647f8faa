// The plain models in game.tests and opened_link.tests also play Undo at random, in two tabs.
import test_tabs { BrowserTab, css, open_tab }
import ./disk { Disk }
import ./helpers {
  QuietDisk, finish, from_a_link, leap_to, link_notice, link_to_able, logged, opened_over,
  over_par_route, par_in_reach, par_route, pick, prompt, reported, skip_frames, stars, true_report,
  two_leaps, undo_notice,
}

with test_tabs

const at_start = "Find a word 1 edit from RUDE"

fn started_over() -> BrowserTab {
  tab = open_tab("/")
  leap_to(tab, ["rule", "able"])
  tab.click("Start over")
  tab
}

fn gone_back_from(route: [Str]) -> BrowserTab {
  tab = open_tab("/")
  skip_frames(tab)
  leap_to(tab, route)
  tab.click("Back to par")
  tab
}

// What Undo brings back.

test "Undo brings back a trip that was started over, and then takes back a leap at a time" {
  tab = started_over()
  expect prompt(tab) == at_start and tab.is_visible(undo_notice)
  expect tab.is_enabled("Undo") and tab.is_disabled("Start over")
  tab.click("Undo")
  if each(false, true) { tab.reload() }
  expect logged(tab) == two_leaps and not tab.is_visible(undo_notice)
  expect tab.is_visible("Spent 3 · Par 7") and tab.is_visible("11 letters left")
  tab.click("Undo")
  expect logged(tab) == ["RUDE → RULE"] and tab.is_visible("Spent 1 · Par 7")
  tab.click("Undo")
  expect tab.is_disabled("Undo")
}

test "Undo brings back a finished trip with its result, but not after a leap" {
  tab = open_tab("/")
  finish(tab, par_route)
  tab.click("Play again")
  expect tab.is_visible(undo_notice)
  tab.click("Undo")
  expect logged(tab).size == 4 and tab.count(css(".awards .earned")) == 3
  tab.click("Play again")
  leap_to(tab, ["crude"])
  tab.click("Undo")
  expect prompt(tab) == at_start and tab.is_disabled("Undo")
}

test "Back to par from a result keeps its stars, can be undone, and is saved" {
  tab = open_tab("/")
  finish(tab, ["rule", "bull", "bag"])
  expect tab.is_visible("9 letters spent, and par is 7") and stars(tab) == 2
  tab.click("Back to par")
  expect logged(tab) == ["RUDE → RULE"] and tab.is_visible("Spent 1 · Par 7") and stars(tab) == 2
  expect tab.is_visible(undo_notice) and reported(tab) == par_in_reach
  tab.click("Undo")
  expect logged(tab).size == 4 and tab.is_visible("9 letters spent, and par is 7")

  // The lookout is still looking when this is pressed.
  tab.click("Back to par")
  tab.reload()
  expect logged(tab) == ["RUDE → RULE"] and not tab.is_visible(undo_notice)
  tab.click("Undo")
  expect logged(tab).is_empty()
}

const link_to_dime = "/?course=hop&day=2027-03-01&words=ride-dime"

test "Undo brings back the finished trip that a link replaced, and a hint in between counts" {
  tab = open_tab("/")
  finish(tab, over_par_route)
  tab.visit(link_to_dime)
  tab.click("Use the link")
  expect prompt(tab) == "Find a word 3 edits from DIME" and tab.is_visible("Spent 3 · Par 7")
  expect tab.is_visible(undo_notice)
  had_hint = each(false, true)
  if had_hint { tab.click("Hint") }
  tab.click("Undo")
  for _ in 0..2 {
    expect logged(tab) == ["RUDE → RULE", "RULE → BULL", "BULL → SOIL", "SOIL → RUDE"]
    expect tab.is_visible("10 letters spent, and par is 7") and stars(tab) == 2
    expect tab.is_visible(if had_hint { "With a hint" } else { "Without a hint" })
    tab.reload()
  }
}

test "Undo takes back one of a link's leaps, and neither a reload nor a new tab brings it back" {
  tab = open_tab(link_to_able)
  tab.click("Undo")
  expect logged(tab) == ["RUDE → RULE"]
    and tab.is_visible("Spent 1 · Par 7")
    and link_notice(tab) == ""
  tab.reload()
  expect logged(tab) == ["RUDE → RULE"] and tab.address() == "/?course=hop&day=2027-03-01"
  tab.close()
  expect logged(open_tab("/")) == ["RUDE → RULE"]
}

test "after a link that was used without asking, Undo takes back a leap at a time" {
  tab = opened_over(["rule"])
  expect link_notice(tab) == from_a_link
  for log in ["RUDE → RULE", ""] {
    expect not tab.is_visible(undo_notice)
    tab.click("Undo")
    expect logged(tab).join(", ") == log
  }
}

// What keeps the chance to bring a trip back.

test "a hint before Undo still counts, and the stars that were earned stay" {
  tab = open_tab("/")
  finish(tab, par_route)
  tab.click("Play again")
  tab.click("Hint")
  tab.click("Undo")
  tab.reload()
  expect logged(tab).size == 4 and tab.is_visible("With a hint") and stars(tab) == 3
}

test "whatever doesn't move the frog or leave the puzzle keeps the chance to undo" {
  set_time_limit(2m)
  tab = started_over()
  tab.type("Your word", "cru")
  leap_to(tab, ["role"])
  tab.click("Hint")
  tab.click("Today")
  pick(tab, "Hop")
  open_tab("/").click("Hint")
  leap_to(open_tab("/?course=vault"), ["rust"])
  expect tab.is_visible(undo_notice)
  tab.click("Undo")
  expect logged(tab) == two_leaps
}

test "a hint or the switch doesn't end the chance to undo Back to par" {
  tab = gone_back_from(["rule", "bull", "bag"])
  tab.click("Hint")
  tab.click("Lookout")
  open_tab("/").click("Hint")
  expect tab.is_visible(undo_notice)
  tab.click("Undo")
  expect logged(tab).size == 3 and not tab.is_visible(undo_notice)
  tab.click("Undo")
  expect logged(tab).size == 2
}

// What ends that chance.

type Ending = reload | other_day | other_course | leap_elsewhere

test "the chance ends at a reload, on opening another puzzle, or at a leap in another tab" {
  set_time_limit(2m)
  tab = started_over()
  match each(Ending.reload, :other_day, :other_course, :leap_elsewhere) {
    :reload => tab.reload()
    :other_day => for label in ["The day before", "The day after"] { tab.click(label) }
    :other_course => for name in ["Vault", "Hop"] { pick(tab, name) }
    :leap_elsewhere => {
      other = open_tab("/")
      leap_to(other, ["crude"])
      other.click("Undo")
    }
  }

  expect prompt(tab) == at_start and tab.is_disabled("Undo") and not tab.is_visible(undo_notice)
}

test "the chance to undo Back to par ends at a leap, or on opening another puzzle" {
  tab = gone_back_from(["rule", "bull", "bag"])
  if each(true, false) {
    leap_to(tab, ["able"])
    tab.click("Undo")
  } else {
    for label in ["The day before", "The day after"] { tab.click(label) }
  }

  expect logged(tab) == ["RUDE → RULE"] and not tab.is_visible(undo_notice)
  tab.click("Undo")
  expect logged(tab).is_empty()
}

test "the chance to undo a link ends at a reload, on opening another puzzle, or at any tab's move" {
  set_time_limit(2m)
  tab = opened_over(["crude"])
  tab.click("Use the link")
  match each("reload", "day", "tab") {
    "reload" => tab.reload()
    "day" => for label in ["The day before", "The day after"] { tab.click(label) }
    else => {
      other = open_tab("/")
      other.click("Undo")
      leap_to(other, ["able"])
    }
  }

  expect logged(tab) == two_leaps and not tab.is_visible(undo_notice)
  tab.click("Undo")
  expect logged(tab) == ["RUDE → RULE"]
}

test "after a leap from a link's spot, Undo takes back a leap at a time" {
  tab = open_tab("/")
  leap_to(tab, ["rule", "able"])
  tab.visit(link_to_dime)
  tab.click("Use the link")
  leap_to(tab, ["does"])
  for log in ["RUDE → RIDE, RIDE → DIME", "RUDE → RIDE"] {
    expect not tab.is_visible(undo_notice)
    tab.click("Undo")
    expect logged(tab).join(", ") == log
  }
}

test "Back to par takes the place of the chance to undo a link" {
  tab = open_tab("/")
  leap_to(tab, ["crude"])
  tab.visit("/?words=rule-bull")
  tab.click("Use the link")
  expect link_notice(tab) == from_a_link
    and reported(tab).starts_with("Home is in reach, but par isn't.")
  tab.click("Back to par")
  expect logged(tab) == ["RUDE → RULE"]
  tab.click("Undo")
  expect logged(tab) == ["RUDE → RULE", "RULE → BULL"] and link_notice(tab) == ""
  tab.click("Undo")
  expect logged(tab) == ["RUDE → RULE"]
}

test "a link ends another tab's chance to undo Back to par only if it moves the frog" {
  tab = open_tab("/")
  leap_to(tab, ["rule", "bull"])
  tab.click("Back to par")
  (words, is_kept) = each(("rule", true), ("rule-able", false))
  _ = open_tab("/?words={words}")
  expect tab.is_visible(undo_notice) == is_kept
}

// Undo in a tab that's behind, or that can't save.

test "Undo in a tab that missed a leap catches up, even if that leap was taken back"
    with Disk = QuietDisk {} {
  set_time_limit(2m)
  tab = started_over()
  other = open_tab("/")
  leap_to(other, ["crude"])
  (button, log) = each((none, "RUDE → CRUDE"), (some("Undo"), ""), (some("Start over"), ""))
  if button is some(label) { other.click(label) }
  expect tab.is_visible(undo_notice)
  tab.click("Undo")
  expect logged(tab).join("") == log and not tab.is_visible(undo_notice)
  expect tab.is_visible("This trip had changed in another tab. Here's how it stands now.")
  tab.reload()
  expect logged(tab).join("") == log
}

test "Undo in a tab that missed only a hint brings the trip back, and the hint counts"
    with Disk = QuietDisk {} {
  tab = open_tab("/")
  finish(tab, par_route)
  tab.click("Play again")
  open_tab("/").click("Hint")
  tab.click("Undo")
  expect tab.is_visible("With a hint") and stars(tab) == 3
}

test "Undo of Back to par in a tab that missed any change catches up, and saves nothing"
    with Disk = QuietDisk {} {
  set_time_limit(2m)
  tab = gone_back_from(["rule", "bull"])
  other = open_tab("/")
  (steps, log) = each(
    ("able", "RUDE → RULE, RULE → ABLE"),
    ("able,Undo", "RUDE → RULE"),
    ("Undo", ""),
    ("Undo,rule", "RUDE → RULE"),
    ("Start over,Undo", "RUDE → RULE"),
    ("bull,Back to par", "RUDE → RULE"),
  )
  for step in steps.split(',') {
    if step[0] is 'a'..='z' { leap_to(other, [step]) } else { other.click(step) }
  }

  saved = copy Disk.files
  tab.click("Undo")
  expect logged(tab).join(", ") == log and reported(tab) == true_report(tab)
  expect tab.is_visible("This trip had changed in another tab. Here's how it stands now.")
  expect Disk.files == saved and not tab.is_visible(undo_notice)
}

test "Undo of a link in a tab that missed a leap catches up, and saves nothing"
    with Disk = QuietDisk {} {
  tab = opened_over(["crude"])
  tab.click("Use the link")
  leap_to(open_tab("/"), ["beg"])
  saved = copy Disk.files
  tab.click("Undo")
  expect logged(tab) == two_leaps + ["ABLE → BEG"] and Disk.files == saved
}

test "Undo brings a trip back even if nothing can be saved"
    with Disk = QuietDisk { can_write: false } {
  tab = started_over()
  tab.click("Undo")
  expect logged(tab) == two_leaps
}

test "Back to par and its Undo work even if nothing can be saved"
    with Disk = QuietDisk { can_write: false } {
  tab = gone_back_from(["rule", "bull", "bag"])
  expect logged(tab).size == 1
  tab.click("Undo")
  expect logged(tab).size == 3
}

test "Undo of a link works even if nothing can be saved" with Disk = QuietDisk {} {
  tab = opened_over(["crude"])
  Disk.can_write = false
  tab.click("Use the link")
  expect logged(tab) == two_leaps
  tab.click("Undo")
  expect logged(tab) == ["RUDE → CRUDE"]
}
