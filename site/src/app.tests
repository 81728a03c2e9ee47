import test_tabs { open_tab, role, wait }

with test_tabs

test "the page opens on the tower" {
  tab = open_tab("/")
  wait(1s)
  expect tab.count(role(:img)) == 1
}
