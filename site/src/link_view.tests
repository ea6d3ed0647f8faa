import test_tabs { BrowserTab, css, open_tab, wait }
import ./helpers {
  finish, leap_home, leap_to, link_to_able, logged, opened_over, skip_frames, stars, two_leaps,
}

with test_tabs

const was_copied = "Link copied. It gives away your words so far."

// What was copied has to be an address and nothing else. This returns it without its site.
fn copied_address(tab: BrowserTab) -> Text {
  copied = tab.copied() else ""
  (site, query) = copied.cut('?')
  expect site.starts_with("http") and site.ends_with("/") and copied.words().list() == [copied]
  "/?{query else ""}"
}

test "the link has the day and the words landed on, and copying it changes nothing" {
  tab = open_tab("/")
  expect not tab.is_visible("Copy link")
  leap_to(tab, ["RULE", "able"])
  tab.type("Your word", "be")
  tab.click("Copy link")
  expect copied_address(tab) == link_to_able and tab.is_visible(was_copied)
  expect logged(tab) == two_leaps and tab.value("Your word") == "be" and tab.address() == "/"
  leap_to(tab, ["beg"])
  tab.click("Copy link")
  expect copied_address(tab) == "{link_to_able}-beg"
  leap_home(tab)
  expect stars(tab) == 3 and not tab.is_visible("Copy link")
}

test "a link that's copied after midnight has the puzzle's day" {
  tab = open_tab("/?course=vault")
  leap_to(tab, ["rust"])
  wait(16h)
  tab.click("Copy link")
  expect copied_address(tab) == "/?course=vault&day=2027-03-01&words=rust"
}

test "a link to an earlier day doesn't carry the sender's hint" {
  sender = open_tab("/?day=2027-02-28")
  leap_to(sender, ["same", "case"])
  sender.click("Hint")
  sender.click("Copy link")
  expect copied_address(sender) == "/?course=hop&day=2027-02-28&words=same-case"
  friend = open_tab(copied_address(sender), browser: "friend")
  for (tab, award, count) in [(friend, "Without a hint", 3), (sender, "With a hint", 2)] {
    finish(tab, ["sea"])
    expect tab.is_visible("7 letters spent, and par is 7")
    expect tab.is_visible(award) and stars(tab) == count
  }
}

test "the keyboard reaches Copy link, and presses it without leaping" {
  tab = open_tab("/")
  leap_to(tab, ["rule", "able"])
  tab.type("Your word", "beg")
  tab.press_in("Start over", "tab")
  expect tab.is_focused("Copy link")
  tab.press(each("enter", "space"))
  expect copied_address(tab) == link_to_able and logged(tab) == two_leaps
  expect tab.value("Your word") == "beg"
}

test "Copy link fits a phone, clear of the other buttons" {
  set_time_limit(2m)
  tab = open_tab("/")
  width = each(320, 360, 390, 900)
  tab.resize(width, 640)
  skip_frames(tab)
  leap_to(tab, ["rule"])
  box = tab.bounding_box("Copy link")
  expect 0.0 <= box.x and box.x + box.width <= F64(width)
  expect not tab.overflows_horizontally(css("html"))
  for other in ["Undo", "Hint", "Start over"] { expect not box.overlaps(tab.bounding_box(other)) }
}

test "the question fits a phone, and is in view as the page opens" {
  set_time_limit(2m)
  tab = opened_over(["crude"])
  tab.resize(320, 640)
  expect not tab.overflows_horizontally(css("html"))
  for label in ["Use the link", "Keep my trip"] {
    box = tab.bounding_box(label)
    expect 0.0 <= box.y and box.y + box.height <= 640.0
  }
}
