import test_tabs { css, open_tab }

test "each print has four faces and its flaw" with test_tabs {
  tab = open_tab("/")
  expect tab.count(css("[data-expression]")) == 64
  expect tab.count(css("[data-fault=muddy]")) == 2
}
