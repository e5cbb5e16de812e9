import test_tabs { css, open_tab, role }

with test_tabs

test "the help opens and closes, and keys don't reach the game behind it" {
  tab = open_tab("/")
  tab.click("How to play")
  expect tab.has_text(role(:dialog), "Rowers face the stern.")
  tab.press("r")
  tab.press("escape")
  expect not tab.is_visible(role(:dialog)) and tab.is_visible("Start the race")
}

test "the keys run a whole race, and do nothing out of turn" {
  tab = open_tab("/")
  for key in ["p", "n", "ctrl+z", "r", "n"] { tab.press(key) }
  expect tab.is_visible("Pause")
  for key in ["r", "n"] { tab.press(key) }
  expect tab.texts(css(".count")) == ["2/24"]
  tab.press("r")
  expect tab.is_visible("Start the race")
}
