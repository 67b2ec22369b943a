import test_tabs { css, open_tab, role }
import ../helpers { cells_marked, folds_flat, grid_sketch, headings, open_empty, paint }

with test_tabs

test "a first visit starts with a building that folds" {
  tab = open_tab("/")
  expect grid_sketch(tab).last() == "4444447777778888888777777444444"
  expect tab.is_visible(folds_flat) and tab.is_disabled("Undo")
}

test "an example replaces the painting, and Undo brings that back" {
  tab = open_empty()
  paint(tab, 2, columns: (1, 2), rows: (1, 1))
  tab.click("Examples")
  tab.click(role(:menuitem, "Castle"))
  tab.click("Open")
  expect grid_sketch(tab).last() == "7777777777777888887777777777777"
  tab.click("Undo")
  expect grid_sketch(tab) == ["22"]
}

test "a look at an example doesn't cost someone their painting" {
  tab = open_empty()
  paint(tab, 2, columns: (1, 2), rows: (1, 1))
  tab.click("Examples")
  tab.click(role(:menuitem, "Castle"))
  tab.reload()
  expect grid_sketch(tab) == ["22"]
}

test "an example asks only if there's work to lose, and takes no for an answer" {
  tab = open_tab("/")
  tab.click("Examples")
  tab.click(role(:menuitem, "Deco tower"))
  expect grid_sketch(tab).last() == "3333366666667777777666666633333"

  paint(tab, 8, columns: (1, 1), rows: (1, 1))
  tab.click("Examples")
  tab.click(role(:menuitem, "Castle"))
  tab.click("Keep mine")
  expect grid_sketch(tab).last() == "8333366666667777777666666633333"
  expect tab.is_focused("Examples")
}

test "the gatehouse opens with its passage cut out, and is ready to print" {
  tab = open_tab("/")
  tab.click("Examples")
  tab.click(role(:menuitem, "Gatehouse"))
  expect cells_marked(tab, "opening").has((16, 1)) and tab.is_enabled("Print template")
  expect headings(tab) == [folds_flat]
}
