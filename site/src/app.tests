import test_tabs { css, open_tab }

with test_tabs

test "pointing at a gadget shows who it can and can't hear" {
  tab = open_tab("/")
  expect tab.count(css(".token")) == 9 and tab.count(css(".unheard")) == 0
  tab.hover(css("#gadget-2"))
  expect tab.count(css(".unheard")) == 2 and tab.count(css(".heard")) == 6
}
