import test_tabs { css, open_tab }

with test_tabs

test "the page opens on the example, with its range" {
  expect open_tab("/").texts(css(".range")) == ["1,980 to 2,495"]
}
