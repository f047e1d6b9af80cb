import test_tabs { open_tab, role }

test "the page shows a corral" with test_tabs {
  expect open_tab("/").is_visible(role(:group, "The corral"))
}
