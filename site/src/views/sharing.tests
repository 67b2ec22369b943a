import test_tabs { BrowserTab, css, open_tab }
import ../card/painting { sketch }
import ../helpers { cells_marked, click_cell, copy_link, cut_out, grid_sketch, open_empty, paint }

with test_tabs

test "a link opens the painting for a friend, who can go on from it" {
  tab = open_empty()
  paint(tab, 6, columns: (1, 3), rows: (1, 2))
  friend = open_tab(copy_link(tab), browser: "phone")
  expect grid_sketch(friend) == ["666", "666"] and friend.address() == "/"
  paint(friend, 0, columns: (1, 1), rows: (2, 2))
  friend.reload()
  expect grid_sketch(friend) == [".66", "666"] and not friend.is_visible("Keep mine")
}

test "openings outlast a reload, and travel in a link" {
  tab = open_empty()
  paint(tab, 6, columns: (1, 3), rows: (1, 2))
  cut_out(tab, columns: (2, 2), rows: (2, 3))
  tab.reload()
  friend = open_tab(copy_link(tab), browser: "phone")
  for page in [tab, friend] {
    expect grid_sketch(page) == ["666", "666"] and cells_marked(page, "opening") == [(2, 2), (2, 3)]
  }
}

fn open_own_work() -> BrowserTab {
  tab = open_empty()
  paint(tab, 2, columns: (1, 2), rows: (1, 1))
  tab
}

test "a link asks before it replaces someone's own work" {
  tab = open_own_work()
  link = "/#card={encode(sketch(["777"]))}"
  tab.visit(link)
  tab.click("Keep mine")
  expect grid_sketch(tab) == ["22"]

  tab.visit(link)
  tab.click("Open")
  expect grid_sketch(tab) == ["777"]
  tab.click("Undo")
  expect grid_sketch(tab) == ["22"]
}

test "a link that has been cut short says so, and changes nothing" {
  tab = open_own_work()
  tab.visit("/#card=0012")
  expect tab.is_visible("That link is incomplete, so its painting can't be opened.")
  expect grid_sketch(tab) == ["22"]
}

test "ink alone counts as someone's own work" {
  tab = open_empty()
  tab.click("Window")
  click_cell(tab, 1, 1)
  tab.visit("/#card={encode(sketch(["777"]))}")
  tab.click("Keep mine")
  expect tab.attribute(css(".grid .ink"), "d") == "M0.26 16.2h0.48v0.6h-0.48z"
}

test "a link that opens a new tab asks too" {
  first = open_own_work()
  second = open_tab("/#card={encode(sketch(["777"]))}")
  expect grid_sketch(first) == ["22"]
  second.click("Open")
  expect grid_sketch(first) == ["777"]
}

test "a link to the painting that's already here asks nothing, and leaves Undo alone" {
  first = open_empty()
  click_cell(first, 1, 1)
  first.press("ctrl+z")
  expect grid_sketch(first).is_empty()
  first.press("ctrl+y")
  expect grid_sketch(first) == ["4"]

  second = open_tab(copy_link(first))
  for tab in [first, second] {
    expect grid_sketch(tab) == ["4"] and not tab.is_visible("Keep mine")
  }

  expect first.is_enabled("Undo") and second.is_disabled("Undo")
}
