import test_tabs { css, open_tab, wait }

import ./draw/colors
import ./helpers { color_at }

with test_tabs

// Watching Ada, Cleo settles 70 × 100 / 112 = 62.5 ms late. Ben is 75 × 105 / 117 = 67 ms late, and
// watching him she's (67 + 85) × 105 / 117 = 137 ms late, which is enough to hit Ada's oar.
test "a shorter chain moves a rower toward the beat, and clears their clash" {
  tab = open_tab("/")
  width = tab.bounding_box(css("#chart")).width - 156.0
  wait(50ms)
  expect color_at(tab, "#chart", (92.0 + width * 237.0 / 400.0, 126.0)) == colors.shirts[2]
  expect tab.is_visible("Oars clash") and tab.name_of(css("#chart")).contains("Cleo +13")
  expect tab.name_of(css("#chart")).ends_with("Hana +275") and tab.is_visible("Spread 275 ms")

  tab.type("Cleo watches", "Ada")
  wait(1s)
  expect color_at(tab, "#chart", (92.0 + width * 162.5 / 400.0, 126.0)) == colors.shirts[2]
  expect not tab.is_visible("Oars clash") and tab.name_of(css("#chart")).contains("Cleo +6")
}
