import test_tabs { css, open_tab, role }

import ./helpers { race_to_finish, raced, result }
import ./rules/heats { Heat }

with test_tabs

test "README.md's first race runs as it's shown" {
  tab = open_tab("/")
  expect tab.texts(css(".coach h2")) == ["The Caterpillar"] and tab.texts(css("dd"))[2] == "52.00 s"
  race_to_finish(tab)
  expect result(tab) == "No medal, in 65.96 s" and tab.texts(css(".count")) == ["1/24"]
  expect tab.is_visible("Cleo and Ada clash in stroke 3")
  expect tab.is_visible("The first late catch was in stroke 2: Ben was slow to react.")
  expect tab.texts(css(".chain li")) == ["Ben +66 ms", "Cleo +145 ms"]

  tab.click("Change the lineup")
  for name in ["Cleo", "Dev", "Esme", "Finn", "Gus", "Hana"] { tab.type("{name} watches", "Ada") }
  expect raced(tab) == "Bronze, in 51.00 s"
  expect tab.is_visible("That was a clean row, and no two oars touched.")
}

test "the help opens and closes, and keys don't reach the game behind it" {
  tab = open_tab("/")
  tab.click("How to play")
  expect tab.has_text(role(:dialog), "Rowers face the stern.")
  expect tab.has_text(role(:dialog), "only three answers in each heat")
  expect tab.has_text(role(:dialog), "unless you tick “Orders follow rowers”")
  tab.press("r")
  tab.press("escape")
  expect not tab.is_visible(role(:dialog)) and tab.is_visible("Start the race")
}

test "the keys run a whole race, and do nothing out of turn" {
  tab = open_tab("/")
  for key in ["p", "n", "ctrl+z", "r", "n"] { tab.press(key) }
  expect tab.is_visible("Pause")
  for key in ["r", "n"] { tab.press(key) }
  expect tab.texts(css(".count")) == ["2/24"]
  tab.press("r")
  expect tab.is_visible("Start the race")
}

test "holding R only starts the race" {
  tab = open_tab("/")
  tab.key_down("r")
  tab.key_repeat("r")
  expect tab.is_visible("Skip to the finish")
}

test "on every screen, a held key repeats only if it steps through clashes or changes" {
  set_time_limit(120s)
  tab = open_tab("/")
  tab.set_frame_rate(1)
  for _ in 0..3 {
    // R comes last, and leads to the next screen.
    for command in commands.all.sorted_by(it => it.id == :advance) {
      if command.id == :undo { continue }
      tab.key_down(command.keys)
      (before, has_trace) = (tab.screen(), tab.is_visible("Next clash"))
      tab.key_repeat(command.keys)
      expect (tab.screen() != before) == (command.id == :next_clash and has_trace)
      tab.key_up(command.keys)
    }
  }

  for rig in ["German", "Italian"] { tab.type("Rig", rig) }
  for key in ["ctrl", "z"] { tab.key_down(key) }
  tab.key_repeat("z")
  expect tab.value("Rig") == "standard"
}

test "on every screen, whatever has a tooltip can take the focus" {
  tab = open_tab("/")
  for button in ["The Final", "Start the race", "Skip to the finish", "Change the lineup"] {
    tab.click(button)
    expect tab.count(css("[data-tip]")) > 0
    expect tab.count(css("[data-tip]:not(button, [tabindex='0'])")) == 0
  }
}

test "each layout fits its narrowest window, in every heat and before and after a race" {
  set_time_limit(120s)
  tab = open_tab("/")
  for button in Heat.all.map(it => "{it.title}") + ["Start the race", "Skip to the finish"] {
    tab.click(role(:button, button))
    for width in [320, 360, 500, 600, 1000] {
      tab.resize(width, 740)
      expect not tab.overflows_horizontally(css("html, .panel, .who"))
    }
  }
}

test "each row of the crew list lines up with its lane" {
  tab = open_tab("/")
  tab.resize(each(1000, 1200), 800)
  for button in ["Hint", "Start the race"] {
    tab.click(button)
    top = tab.bounding_box(css("#chart")).y + 26.0
    for seat, row in tab.bounding_boxes(css(".seats li")) {
      expect row.y.is_near(top + 40.0 * F64(seat), 1.0)
    }
  }
}

test "random use doesn't break the page" {
  set_time_limit(120s)
  tab = open_tab("/")
  tab.set_frame_rate(4)
  tab.run_random_steps(60)
}
