import test_tabs { css, open_tab, wait }

with test_tabs

test "the canvas shows you, in gold, hanging in the middle of the roost" {
  tab = open_tab("/")
  wait(100ms)
  scale = tab.bounding_box(css("canvas")).width / 960.0
  fur = tab.color_at(css("canvas"), 536.0 * scale, 183.0 * scale)
  expect (fur.r, fur.g, fur.b) == (0xf4, 0xc4, 0x69)
}
