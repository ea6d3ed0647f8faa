import test_tabs { css, open_tab, wait }
import ./helpers { finish, leap_to }

with test_tabs

// With four leaps, the pads are 169.3 apart and an edit is 63 high. A curve's control point is
// twice as high as its peak.
test "the pads show the words so far, and the frog sits on the latest" {
  tab = open_tab("/")
  expect tab.texts(css(".pad .word")) == ["RUDE", "?", "?", "?"]
  leap_to(tab, ["rule", "bull"])
  expect tab.texts(css(".pad .word")) == ["RUDE", "RULE", "BULL", "?"]
  expect tab.name_of(css(".pond")) == "A frog on BULL, after 2 of 4 leaps"
  expect tab.attribute(css(".jumper"), "transform") == "translate(404.7 326.0)"
  expect tab.count(css(".trail")) == 2 and tab.count(css(".spark")) == 2
  expect tab.texts(css(".level.next text")) == ["3"]
  finish(tab, ["soil"])
  expect tab.attribute(css(".jumper"), "transform") == "translate(66.0 326.0)"
}

test "a typed word's arc is as high as its distance, whether or not that's right" {
  tab = open_tab("/")
  expect tab.count(css(".aim")) == 0
  tab.type("Your word", "rule")
  expect tab.attribute(css(".aim.clear"), "d") == "M 66.0 326.0 Q 150.7 200.0 235.3 326.0"
  tab.click("Leap")
  wait(3s)
  expect tab.attribute(css(".trail"), "d") == "M 66.0 326.0 Q 150.7 200.0 235.3 326.0"
  tab.type("Your word", "ball")
  expect tab.attribute(css(".aim.refused"), "d") == "M 235.3 326.0 Q 320.0 -52.0 404.7 326.0"
}

test "each leap's arc peaks on the line with its number" {
  tab = open_tab("/")
  leap_to(tab, ["rule", "bull", "soil"])
  expect tab.attribute(css(".ahead[d]"), "d") == "M 574.0 326.0 Q 320.0 -178.0 66.0 326.0"
  expect tab.attribute(css(".firefly.next"), "transform") == "translate(320.0 74.0)"
  expect tab.attribute(css(".level.next"), "transform") == "translate(0 74.0)"
  expect tab.count(css(`.trail[d="M 404.7 326.0 Q 489.3 -52.0 574.0 326.0"]`)) == 1
}
