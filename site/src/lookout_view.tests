import test_tabs { css, open_tab }
import ./helpers { leap_to, skip_frames }

with test_tabs

test "the longest reports are in view with the word field, and don't move it when they come" {
  set_time_limit(2m)
  tab = open_tab("/?course=moonshot")
  tab.resize(each(360, 900), 640)
  skip_frames(tab)
  leap_to(tab, ["sound", "son"])
  for (third, fourth) in [("mole", "match"), ("mind", "model")] {
    leap_to(tab, [third, fourth])
    (box, field) = (tab.bounding_box(css(".lookout")), tab.bounding_box("Your word"))
    expect 0.0 <= box.y and box.y + box.height <= field.y and field.y + field.height <= 640.0
    expect not tab.overflows_horizontally(css("html"))
    tab.click("Undo")
    expect tab.bounding_box(css(".lookout")).height == box.height
    tab.click("Undo")
  }
}
