import test_tabs { css, open_tab, role, wait }

import ./helpers { move_in_list, names, shirt_in }

with test_tabs

test "each rower is listed with their own figures" {
  tab = open_tab("/")
  expect names(tab) == "Ada Ben Cleo Dev Esme Finn Gus Hana"
  expect tab.texts(css(".reaction")).join(",") == "20 ms,60 ms,70 ms,10 ms,70 ms,60 ms,10 ms,40 ms"
  expect tab.texts(css(".pace"))[0] == "35/min"

  tab.click("The Final")
  expect tab.texts(css(".pace"))[..3] == ["37/min", "34/min", "36/min"]
  expect tab.texts(css(".strength"))[..3] == ["Strength 8", "Strength 9", "Strength 3"]
}

test "a rower is offered only the crewmates in front of them" {
  tab = open_tab("/")
  expect tab.count(css("[aria-label='Dev watches'] option")) == 3
  expect tab.is_visible("Ben watches") and not tab.is_visible("Ada watches")
  tab.type("Dev watches", "Ben")
  expect tab.value("Dev watches") == "1"
}

test "a rower can be moved with the keys, and takes over the seat's line of sight" {
  tab = open_tab("/")
  tab.type("Cleo watches", "Ada")
  move_in_list(tab, "Ada", 2)
  wait(500ms)
  expect names(tab) == "Ben Cleo Ada Dev Esme Finn Gus Hana"
  expect tab.value("Ada watches") == "0" and not tab.is_visible("Ben watches")
  expect shirt_in(tab, 2) == colors.shirts[0]
}

test "another rig moves the oars, and leaves four on each side" {
  tab = open_tab("/")
  tab.type("Rig", "Italian")
  expect tab.texts(css(".place small")).map(side => side[..1]).join("") == "pssppssp"
}

test "the keyboard can find out what the totals and the cloud mean" {
  tab = open_tab("/")
  tab.click("The Final")
  for (before, tip) in [
    ("Rig", "The total strength on each side"),
    ("Move Jonas", "Daydreams, and catches late"),
  ] {
    tab.press_in(before, "tab")
    wait(500ms)
    expect tab.texts(role(:tooltip)) == [tip]
  }
}

test "a name doesn't run into the pace on a small phone" {
  tab = open_tab("/")
  tab.resize(320, 600)
  tab.click("Hares and Tortoises")
  expect not tab.overflows_horizontally(css(".who"))
}

test "a row that's held when the heat changes moves nobody in the new crew" {
  tab = open_tab("/")
  is_pointer = each(false, true)
  if is_pointer {
    tab.hover("Move Ben")
    tab.pointer_down()
    tab.point_at(css(".seats"), 40.0, 180.0)
  } else {
    tab.click("Move Ben")
  }

  tab.press_in("Lopsided", "enter")
  tab.point_at(css(".seats"), 100.0, 220.0)
  if not is_pointer { tab.pointer_down() }
  tab.pointer_up()
  wait(500ms)
  expect names(tab) == "Bruno Tilly Greta Pip Max Wren Olga Sam"
}
