import test_tabs { css, open_tab }
import ./pages

with test_tabs

test "an address that leads nowhere offers the way back" {
  tab = open_tab("/nowhere")
  tab.click("Back to the board")
  expect tab.is_visible("Harbourline Group")
}

test "the keys undo and redo, but leave a form and a search box alone" {
  tab = open_tab("/")
  tab.click("Close R-9")
  tab.press("ctrl+z")
  expect pages.columns(tab)[3] == "R-5 R-8"
  tab.press("ctrl+shift+z")
  tab.press("l")
  tab.press_in("Log it", "n")
  expect tab.texts(css("dialog h2")) == ["Log a document"]
  tab.press("escape")
  expect pages.columns(tab)[3] == "R-5 R-8 R-9"
  tab.click("Documents")
  tab.press_in(css("input[type=search]"), "n")
  expect tab.count(css("dialog")) == 0
}

test "the palette jumps to a request" {
  tab = open_tab("/")
  tab.press("ctrl+k")
  tab.type(css("dialog input"), "freezer")
  tab.press("enter")
  expect tab.texts(css("h1")) == ["Freezer temperature logs"]
}

test "random use never breaks the page" {
  set_time_limit(120s)
  tab = open_tab(each("/", "/requests/1", "/documents", "/companies"))
  tab.run_random_steps(60)
}

test "every screen fits a phone" {
  set_time_limit(120s)
  tab = open_tab("/")
  tab.resize(360, 740)
  for address in ["/", "/requests/1", "/documents", "/follow-up", "/companies"] {
    tab.visit(address)
    expect not tab.overflows_horizontally(css("html"))
  }

  tab.visit("/requests/1")
  expect not tab.overflows_horizontally(css(".timeline"))
  expect tab.bounding_box(css(".name", text: "Harbourline Holdings")).height < 30.0
}
