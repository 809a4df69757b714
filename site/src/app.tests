import test_tabs { css, open_tab }

with test_tabs

test "a muddy river runs below a pale plain" {
  tab = open_tab("/")
  height = tab.bounding_box(css("#ground")).height
  expect tab.color_at(css("#ground"), 300, height * 0.5).b > 150
  expect tab.color_at(css("#ground"), 300, height * 0.97).b < 110
}
