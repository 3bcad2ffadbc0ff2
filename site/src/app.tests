import test_tabs { css, open_tab }

test "every face in the crowd is drawn" with test_tabs {
  expect open_tab("/").count(css("[data-expression]")) == 48
}
