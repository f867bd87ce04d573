import test_tabs { css, open_tab }

with test_tabs

test "the opening picture shows what its caption says" {
  tab = open_tab("/")
  expect tab.texts(css(".exhibit .being-reset .space-name")) == ["Tithe Barn"]
  expect tab.count(css(".exhibit .stranded")) == 120
}
