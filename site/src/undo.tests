import test_tabs { BrowserTab, css, open_tab }
import ./disk { Disk }
import ./helpers {
  QuietDisk, finish, leap_to, logged, par_route, pick, prompt, stars, two_leaps, undo_notice,
}

with test_tabs

const at_start = "Find a word 1 edit from RUDE"

fn started_over() -> BrowserTab {
  tab = open_tab("/")
  leap_to(tab, ["rule", "able"])
  tab.click("Start over")
  tab
}

test "Undo brings back a trip that was started over, and then takes back a leap at a time" {
  tab = started_over()
  expect prompt(tab) == at_start and tab.is_visible(undo_notice)
  expect tab.is_enabled("Undo") and tab.is_disabled("Start over")
  tab.click("Undo")
  if each(false, true) { tab.reload() }
  expect logged(tab) == two_leaps and not tab.is_visible(undo_notice)
  expect tab.is_visible("Spent 3 · Par 7") and tab.is_visible("11 letters left")
  tab.click("Undo")
  expect logged(tab) == ["RUDE → RULE"] and tab.is_visible("Spent 1 · Par 7")
  tab.click("Undo")
  expect tab.is_disabled("Undo")
}

test "Undo brings back a finished trip with its result, but not after a leap" {
  tab = open_tab("/")
  finish(tab, par_route)
  tab.click("Play again")
  expect tab.is_visible(undo_notice)
  tab.click("Undo")
  expect logged(tab).size == 4 and tab.count(css(".awards .earned")) == 3
  tab.click("Play again")
  leap_to(tab, ["crude"])
  tab.click("Undo")
  expect prompt(tab) == at_start and tab.is_disabled("Undo")
}

test "a hint before Undo still counts, and the stars that were earned stay" {
  tab = open_tab("/")
  finish(tab, par_route)
  tab.click("Play again")
  tab.click("Hint")
  tab.click("Undo")
  tab.reload()
  expect logged(tab).size == 4 and tab.is_visible("With a hint") and stars(tab) == 3
}

test "whatever doesn't move the frog or leave the puzzle keeps the chance to undo" {
  set_time_limit(2m)
  tab = started_over()
  tab.type("Your word", "cru")
  leap_to(tab, ["role"])
  tab.click("Hint")
  tab.click("Today")
  pick(tab, "Hop")
  open_tab("/").click("Hint")
  leap_to(open_tab("/?course=vault"), ["rust"])
  expect tab.is_visible(undo_notice)
  tab.click("Undo")
  expect logged(tab) == two_leaps
}

type Ending = reload | other_day | other_course | leap_elsewhere

test "the chance ends at a reload, on opening another puzzle, or at a leap in another tab" {
  set_time_limit(2m)
  tab = started_over()
  match each(Ending.reload, :other_day, :other_course, :leap_elsewhere) {
    :reload => tab.reload()
    :other_day => for label in ["The day before", "The day after"] { tab.click(label) }
    :other_course => for name in ["Vault", "Hop"] { pick(tab, name) }
    :leap_elsewhere => {
      other = open_tab("/")
      leap_to(other, ["crude"])
      other.click("Undo")
    }
  }

  expect prompt(tab) == at_start and tab.is_disabled("Undo") and not tab.is_visible(undo_notice)
}

test "Undo in a tab that missed a leap catches up, even if that leap was taken back"
    with Disk = QuietDisk {} {
  set_time_limit(2m)
  tab = started_over()
  other = open_tab("/")
  leap_to(other, ["crude"])
  (button, log) = each((none, "RUDE → CRUDE"), (some("Undo"), ""), (some("Start over"), ""))
  if button is some(label) { other.click(label) }
  expect tab.is_visible(undo_notice)
  tab.click("Undo")
  expect logged(tab).join("") == log and not tab.is_visible(undo_notice)
  expect tab.is_visible("This trip had changed in another tab. Here's how it stands now.")
  tab.reload()
  expect logged(tab).join("") == log
}

test "Undo in a tab that missed only a hint brings the trip back, and the hint counts"
    with Disk = QuietDisk {} {
  tab = open_tab("/")
  finish(tab, par_route)
  tab.click("Play again")
  open_tab("/").click("Hint")
  tab.click("Undo")
  expect tab.is_visible("With a hint") and stars(tab) == 3
}

test "Undo brings a trip back even if nothing can be saved"
    with Disk = QuietDisk { can_write: false } {
  tab = started_over()
  tab.click("Undo")
  expect logged(tab) == two_leaps
}
