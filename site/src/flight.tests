import test_tabs { BrowserTab, css, open_tab, wait }
import ./helpers { leap_to, logged, skip_frames }

with test_tabs

fn take_off(tab: BrowserTab, word: Str) {
  tab.type("Your word", word)
  tab.press("enter")
}

fn frog_y(tab: BrowserTab) -> F64 {
  transform = tab.attribute(css(".jumper"), "transform") else panic("the frog has no transform")
  (_, y) = transform.replace(")", "").cut(' ')
  (y else "").to_float() else panic("the frog's transform has another form")
}

test "a leap shows which letters were kept, swapped and dropped, and then settles" {
  tab = open_tab("/")
  leap_to(tab, ["crude"])
  take_off(tab, "ride")
  expect tab.texts(css(".tile .letter")) == ["C", "R", "U", "D", "E"]
  wait(2s)
  expect tab.texts(css(".tile .letter")) == ["C", "R", "I", "D", "E"]
  expect tab.texts(css(".tile .caption")) == ["dropped", "kept", "swapped", "kept", "kept"]
  expect tab.texts(css(".tile.swapped text.was")) == ["U"]
  wait(1s)
  expect tab.texts(css(".tile.resting .letter")) == ["R", "I", "D", "E"]
  expect tab.count(css(".tile .caption")) == 0
}

test "the frog rises to the leap's own height" {
  tab = open_tab("/")
  leap_to(tab, ["rule"])
  take_off(tab, "bull")
  var highest = frog_y(tab)
  for _ in 0..40 {
    wait(40ms)
    highest = min(highest, frog_y(tab))
  }

  // The pads are at 326, and two edits are 126 above them.
  expect 200.0 <= highest < 201.0 and frog_y(tab) == 326.0
}

test "pressing Enter twice doesn't take the leap home as well" {
  tab = open_tab("/")
  leap_to(tab, ["rule", "bull"])
  take_off(tab, "soil")
  tab.press("enter")
  wait(3s)
  expect logged(tab).size == 3
  tab.press("enter")
  expect logged(tab).size == 4
}

test "Undo in midair puts the frog back where it was" {
  tab = open_tab("/")
  leap_to(tab, ["rule"])
  take_off(tab, "bull")
  wait(700ms)
  tab.click("Undo")
  expect tab.attribute(css(".jumper"), "transform") == "translate(235.3 326.0)"
  expect tab.texts(css(".tile.resting .letter")) == ["R", "U", "L", "E"]
}

test "another tab's move ends the flight, but its hint doesn't" {
  (tab, other) = (open_tab("/"), open_tab("/"))
  leap_to(tab, ["rule"])
  take_off(tab, "bull")
  wait(700ms)
  other.click("Hint")
  expect tab.count(css(".tile.resting")) == 0
  other.click("Undo")
  expect tab.texts(css(".tile.resting .letter")) == ["R", "U", "L", "E"]
}

test "with reduced motion, the frog is already there and the letters' fates hold still" {
  tab = open_tab("/")
  tab.set_reduced_motion(true)
  take_off(tab, "crude")
  expect tab.attribute(css(".jumper"), "transform") == "translate(235.3 326.0)"
  expect tab.texts(css(".tile .caption")) == ["added", "kept", "kept", "kept", "kept"]
}

test "with reduced motion, pressing Enter twice doesn't take the leap home as well" {
  tab = open_tab("/")
  tab.set_reduced_motion(true)
  leap_to(tab, ["rule", "bull"])
  take_off(tab, "soil")
  tab.press("enter")
  expect logged(tab).size == 3
}

test "every leap is on show for over a second before another can be made, whatever the motion" {
  set_time_limit(2m)
  tab = open_tab("/")
  tab.set_reduced_motion(each(false, true))
  skip_frames(tab, keeping_per_second: 10)
  for made, word in ["rule", "bull", "soil"] {
    take_off(tab, word)
    if ["bull", "soil"].get(made) is some(next) { tab.type("Your word", next) }
    for _ in 0..2 {
      wait(550ms)
      tab.press_in("Your word", "enter")
      expect logged(tab).size == made + 1 and tab.count(css(".tile .caption")) == 4
    }

    wait(600ms)
  }

  tab.press_in("Your word", "enter")
  expect logged(tab).size == 4
}
