import test_tabs { css, open_tab, role }

with test_tabs

test "the sound stays off once it's turned off" {
  tab = open_tab("/")
  expect tab.attribute("Sound", "aria-pressed") == "true"
  tab.click("Sound")
  tab.reload()
  expect tab.attribute("Sound", "aria-pressed") == "false"
}

test "keys don't reach the game while the help is open, and Escape closes it" {
  tab = open_tab("/")
  tab.click("Help")
  expect tab.is_visible(role(:dialog, "How to play"))
  tab.press("h")
  tab.press("escape")
  expect tab.count(css("dialog, .hinted-gap")) == 0
}
