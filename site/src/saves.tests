import test_tabs { BrowserTab, open_tab }
import ./disk { Disk }
import ./helpers {
  QuietDisk, cannot_save, finish, leap_to, logged, over_par_route, par_route, skip_frames, stars,
}

with test_tabs

// Tabs on other builds read these files too.
test "a save is written in just this form, with a mark while Undo can bring a trip back" {
  tab = open_tab("/")
  finish(tab, over_par_route)
  tab.click("Back to par")
  tab.click("Hint")
  (before_name, rest) = saved_hop(tab).cut_text(`"name":"`)
  expect before_name == `{"route":["rule"],"had_hint":true,"best_stars":2,"rewind":{`
  expect (rest else "").cut('"').1 == `,"leaps_kept":1}}`
  leap_to(tab, ["able"])
  expect saved_hop(tab) == `{"route":["rule","able"],"had_hint":true,"best_stars":2}`
}

fn saved_hop(tab: BrowserTab) -> Text { tab.stored_file("progress/2027-03-01 hop")?.text() else "" }

test "a damaged file opens as unplayed, can be saved again, and affects no other puzzle" {
  set_time_limit(2m)
  tab = open_tab("/")
  skip_frames(tab)
  finish(tab, par_route)
  junk: List<u8> = each(
    `{"route":["same"],"best_stars":9}`.bytes,
    `{"route":["sa`.bytes,
    "".bytes,
    concat([[u8(255)]]),
  )
  tab.store_file("progress/2027-02-28 hop", junk)
  tab.visit("/?day=2027-02-28")
  expect tab.is_visible("Leap 1 of 4") and stars(tab) == 0 and not tab.is_visible(cannot_save)
  leap_to(tab, ["same"])
  tab.reload()
  expect logged(tab) == ["NAME → SAME"]
  tab.visit("/")
  expect logged(tab).size == 4 and stars(tab) == 3
}

test "a file that couldn't be read isn't saved over" with Disk = QuietDisk { can_read: false } {
  Disk.files["2027-03-01 hop"] = `{"route":["rule","able"],"best_stars":2}`
  tab = open_tab("/")
  leap_to(tab, ["crude"])
  tab.click("Hint")
  expect logged(tab) == ["RUDE → CRUDE"]
  Disk.can_read = true
  tab.click("Undo")
  expect logged(tab) == ["RUDE → RULE", "RULE → ABLE"] and not tab.is_visible(cannot_save)
  expect Disk.files.get("2027-03-01 hop")
    == `{"route":["rule","able"],"had_hint":true,"best_stars":2}`
}

test "a save that's tried again doesn't go over leaps that another tab has made since"
    with Disk = QuietDisk { can_write: false } {
  tab = open_tab("/")
  leap_to(tab, ["crude"])
  Disk.can_write = true
  leap_to(open_tab("/"), ["rule"])
  tab.click("The day before")
  tab.visit("/")
  expect logged(tab) == ["RUDE → RULE"]
}

test "a tab that's behind catches up on opening a day" with Disk = QuietDisk {} {
  tab = open_tab("/")
  Disk.files["2027-02-28 hop"] = `{"route":["same"],"best_stars":2}`
  tab.click("The day before")
  expect logged(tab) == ["NAME → SAME"] and stars(tab) == 2
}

test "a save with the retired mark `restart` still opens, with its hint and stars" {
  tab = open_tab("/")
  tab.store_file(
    "progress/2027-03-01 hop",
    `{"route":[],"had_hint":true,"best_stars":1,"restart":"a1"}`,
  )
  tab.reload()
  expect tab.is_visible("Leap 1 of 4") and stars(tab) == 1
  finish(tab, par_route)
  expect tab.is_visible("With a hint")
}
