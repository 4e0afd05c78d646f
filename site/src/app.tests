import test_tabs { css, open_tab }

with test_tabs

test "the page opens on a whole jam" {
  tab = open_tab("/")
  expect tab.count(css(".trunk")) == 18
  expect tab.texts(css(".letter")).sorted().join("") == "ABCDEFGHQRSTUVWXYZ"
}
