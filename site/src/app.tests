import test_tabs { open_tab }

with test_tabs

test "an address that leads nowhere offers the way back" {
  tab = open_tab("/nowhere")
  tab.click("Back to the board")
  expect tab.is_visible("Harbourline Group")
}
