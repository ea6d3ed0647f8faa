import test_tabs { open_tab }
import ./helpers { finish, par_route }

test "sound is off until it's asked for, is remembered, and doesn't get in a trip's way"
    with test_tabs {
  set_time_limit(2m)
  tab = open_tab("/")
  expect tab.attribute("Sound", "aria-pressed") == "false"
  tab.click("Sound")
  tab.reload()
  expect tab.attribute("Sound", "aria-pressed") == "true"
  finish(tab, par_route)
  expect tab.is_visible("Home again!")
}
