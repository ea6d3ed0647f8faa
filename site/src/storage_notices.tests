import test_tabs { open_tab, role, wait }
import ./disk { Disk }
import ./helpers { QuietDisk, cannot_save, finish, leap_to, logged, par_route, skip_frames, stars }

with test_tabs

test "a full disk is reported until every trip has been saved after all" {
  tab = open_tab("/")
  tab.set_storage_full(true)
  leap_to(tab, ["rule", "bull"])
  expect tab.texts(role(:alert)).has(cannot_save)
  tab.click("The day before")
  tab.set_storage_full(false)
  leap_to(tab, ["same"])
  expect not tab.is_visible(cannot_save)
  tab.visit("/")
  expect logged(tab) == ["RUDE → RULE", "RULE → BULL"]
}

test "a browser that refuses everything says so at once, and a whole trip can be played"
    with Disk = QuietDisk { can_read: false, can_write: false } {
  tab = open_tab("/")
  expect tab.is_visible(cannot_save)
  finish(tab, par_route)
  tab.click("The day before")
  tab.click("The day after")
  expect tab.is_visible("Home again!") and stars(tab) == 3 and tab.is_visible(cannot_save)
}

test "storage that answers at once is never said to be waited for, even if it refuses"
    with Disk = QuietDisk {} {
  Disk.can_read = each(true, false)
  tab = open_tab("/?words=rule")
  skip_frames(tab)
  always(
    () => not tab.screen().contains("waiting"),
    () => {
      leap_to(tab, ["able"])
      for label in ["Hint", "Undo", "The day before"] { tab.click(label) }
      wait(10s)
    },
  )
}
