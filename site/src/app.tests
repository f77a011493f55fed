import test_tabs { css, open_tab }

with test_tabs

test "the island is drawn under the sky" {
  tab = open_tab("/")
  turf = tab.color_at(css("canvas"), 640.0, 650.0)
  sky = tab.color_at(css("canvas"), 20.0, 20.0)
  expect turf.g > turf.r > turf.b and sky.b > sky.g
}
