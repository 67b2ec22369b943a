import test_tabs { BrowserTab, css, wait }
import ../helpers {
  cells_marked, click_cell, cut_out, drag, grid, grid_sketch, open_empty, paint, point_at_cell,
}

with test_tabs

test "each tool paints in the chosen depth, and each patch is labeled with it" {
  tab = open_empty()
  paint(tab, 3, columns: (1, 4), rows: (1, 3))
  tab.click("Brush")
  tab.click("Depth 6")
  drag(tab, columns: (2, 2), rows: (1, 3))
  tab.click("Fill")
  tab.click("Depth 1")
  click_cell(tab, 4, 2)
  paint(tab, 0, columns: (3, 4), rows: (3, 3))
  expect grid_sketch(tab) == ["36..", "3611", "3611"]
  expect tab.texts(css(".grid text")) == ["1", "3", "6"]
}

test "the mirror paints both sides until it's turned off" {
  tab = open_empty()
  tab.click("Mirror")
  paint(tab, 2, columns: (1, 2), rows: (1, 1))
  tab.click("Mirror")
  paint(tab, 7, columns: (4, 4), rows: (1, 1))
  expect grid_sketch(tab) == ["22.7.........................22"]
}

test "a whole stroke is one step to undo, and one that changes nothing is none" {
  tab = open_empty()
  paint(tab, 2, columns: (1, 2), rows: (1, 1))
  paint(tab, 5, columns: (2, 3), rows: (1, 2))
  paint(tab, 5, columns: (2, 3), rows: (1, 2))
  tab.click("Undo")
  expect grid_sketch(tab) == ["22"]
  tab.click("Redo")
  expect grid_sketch(tab) == [".55", "255"] and tab.is_disabled("Redo")
  tab.click("Clear")
  expect grid_sketch(tab).is_empty() and tab.is_disabled("Clear")
  tab.click("Undo")
  expect grid_sketch(tab) == [".55", "255"]
}

test "a drag that leaves the grid stays on its edge, and ends when it's let go" {
  tab = open_empty()
  tab.click("Block")
  drag(tab, columns: (2, 0), rows: (2, -1))
  point_at_cell(tab, 6, 6)
  expect grid_sketch(tab) == ["44", "44"]
}

test "a right click doesn't paint" {
  tab = open_empty()
  tab.right_click(grid)
  expect grid_sketch(tab).is_empty()
}

test "a second finger is ignored, and an interrupted touch leaves nothing behind" {
  tab = open_empty()
  tab.finger_down(grid, 0.5, 16.5)
  tab.finger_down(grid, 9.5, 9.5, finger: 2)
  tab.finger_move(grid, 12.5, 9.5, finger: 2)
  tab.finger_up(finger: 2)
  tab.finger_move(grid, 2.5, 16.5)
  expect grid_sketch(tab) == ["444"]
  tab.cancel_touch()
  expect grid_sketch(tab).is_empty()
}

test "ink leaves the depths alone, and goes when its cell is erased" {
  tab = open_empty()
  paint(tab, 3, columns: (1, 3), rows: (1, 1))
  tab.click("Window")
  drag(tab, columns: (1, 3), rows: (1, 1))
  expect grid_sketch(tab) == ["333"]

  paint(tab, 0, columns: (1, 1), rows: (1, 1))
  tab.click("Remove ink")
  click_cell(tab, 3, 1)
  expect tab.attribute(css(".grid .ink"), "d") == "M1.26 16.2h0.48v0.6h-0.48z"
}

test "every tool cuts out, at any depth, with the mirror and Undo" {
  tab = open_empty()
  paint(tab, 3, columns: (1, 2), rows: (1, 1))
  cut_out(tab, columns: (5, 5), rows: (5, 6))
  tab.click("Fill")
  click_cell(tab, 1, 1)
  for key in ["4", "b", "m", "c"] { tab.press(key) }
  click_cell(tab, 10, 10)
  expect cells_marked(tab, "opening") == [(1, 1), (2, 1), (5, 5), (5, 6), (10, 10), (22, 10)]
  expect tab.texts(css(".whereabouts")) == ["Column 10, row 10, depth 0, cut out"]
  tab.click("Undo")
  expect cells_marked(tab, "opening") == [(1, 1), (2, 1), (5, 5), (5, 6)]
}

test "an opening shows its depth, and stays open when that's repainted" {
  tab = open_empty()
  paint(tab, 3, columns: (1, 2), rows: (1, 1))
  cut_out(tab, columns: (1, 2), rows: (1, 1))
  paint(tab, 6, columns: (2, 2), rows: (1, 1))
  expect grid_sketch(tab) == ["36"] and tab.texts(css(".grid text")) == ["3", "6"]
  expect cells_marked(tab, "opening") == [(1, 1), (2, 1)]
}

test "an opening replaces ink, and is closed by ink or by whatever removes it" {
  tab = open_empty()
  paint(tab, 3, columns: (1, 4), rows: (1, 1))
  tab.click("Window")
  drag(tab, columns: (1, 4), rows: (1, 1))
  cut_out(tab, columns: (1, 4), rows: (1, 1))
  expect tab.attribute(css(".grid .ink"), "d") == ""

  for i, label in ["Erase", "Window", "Remove ink"] {
    tab.click(label)
    click_cell(tab, i + 1, 1)
  }

  expect cells_marked(tab, "opening") == [(4, 1)]
  expect tab.attribute(css(".grid .ink"), "d") == "M1.26 16.2h0.48v0.6h-0.48z"
  tab.click("Clear")
  expect cells_marked(tab, "opening").is_empty()
}

test "a click that clears a warning paints one cell, on a page that's scrolled to its end" {
  tab = open_empty()
  tab.resize(1280, 720)
  paint(tab, 4, columns: (1, 1), rows: (2, 2))
  tab.click("Brush")
  tab.scroll_by(grid, 0.0, 2000.0)
  wait(1s)
  before = tab.bounding_box(grid)
  point_at_cell(tab, 1, 1)
  tab.pointer_down()

  // The hand shakes a little, at the same height on the screen.
  cells_moved = (tab.bounding_box(grid).y - before.y) / before.height * 17.0
  tab.point_at(grid, 0.6, 16.5 - cells_moved)
  tab.pointer_up()
  expect grid_sketch(tab) == ["4", "4"]
}

fn expect_still_in_drag(tab: BrowserTab, path: [(Int, Int)]) {
  tab.scroll_by(grid, 0.0, 2000.0)
  wait(1s)
  point_at_cell(tab, path[0].0, path[0].1)
  before = tab.bounding_box(grid)
  tab.pointer_down()
  for (column, row) in path {
    point_at_cell(tab, column, row)
    expect tab.bounding_box(grid) == before
  }

  tab.pointer_up()
}

test "the grid holds still under a stroke, whichever warnings come and go" {
  set_time_limit(120s)
  tab = open_empty()
  for (width, height) in [(1280, 720), (1000, 640), (390, 1250)] {
    tab.resize(width, height)
    for side in ["Preview", "Template"] {
      tab.click(side)
      paint(tab, 8, columns: (6, 6), rows: (1, 1))
      expect_still_in_drag(tab, [(1, 2), (4, 4), (1, 1), (1, 2)])
      expect tab.count(css(".check.overhang")) == 1 and tab.count(css(".check.thin")) == 1

      tab.click("Erase")
      expect_still_in_drag(tab, [(1, 1), (6, 1), (1, 2), (6, 2)])
      expect tab.is_visible("A blank card")
    }
  }
}
