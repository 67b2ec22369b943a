import test_tabs { BrowserTab, css, wait }
import ../helpers {
  cells_marked, cut_block, drag, grid, grid_sketch, open_empty, paint_block, point_at_cell,
}

with test_tabs

test "each tool paints in the chosen depth, and each patch is labeled with it" {
  tab = open_empty()
  paint_block(tab, 3, (0, 0), (3, 2))
  tab.click("Brush")
  tab.click("Depth 6")
  drag(tab, (1, 0), (1, 2))
  tab.click("Fill")
  tab.click("Depth 1")
  drag(tab, (3, 1), (3, 1))
  paint_block(tab, 0, (2, 2), (3, 2))
  expect grid_sketch(tab) == ["36..", "3611", "3611"]
  expect tab.texts(css(".grid text")) == ["1", "3", "6"]
}

test "the mirror paints both sides until it's turned off" {
  tab = open_empty()
  tab.click("Mirror")
  paint_block(tab, 2, (0, 0), (1, 0))
  tab.click("Mirror")
  paint_block(tab, 7, (3, 0), (3, 0))
  expect grid_sketch(tab) == ["22.7.........................22"]
}

test "a whole stroke is one step to undo, and one that changes nothing is none" {
  tab = open_empty()
  paint_block(tab, 2, (0, 0), (1, 0))
  paint_block(tab, 5, (1, 0), (2, 1))
  paint_block(tab, 5, (1, 0), (2, 1))
  tab.click("Undo")
  expect grid_sketch(tab) == ["22"]
  tab.click("Redo")
  expect grid_sketch(tab) == [".55", "255"] and tab.is_disabled("Redo")
  tab.click("Clear")
  expect grid_sketch(tab).is_empty() and tab.is_disabled("Clear")
  tab.click("Undo")
  expect grid_sketch(tab) == [".55", "255"]
}

test "a drag that leaves the grid stays on its edge, and ends when it's let go" {
  tab = open_empty()
  tab.click("Block")
  drag(tab, (1, 1), (-1, -2))
  point_at_cell(tab, 5, 5)
  expect grid_sketch(tab) == ["44", "44"]
}

test "a right click doesn't paint" {
  tab = open_empty()
  tab.right_click(grid)
  expect grid_sketch(tab).is_empty()
}

test "a second finger is ignored, and an interrupted touch leaves nothing behind" {
  tab = open_empty()
  tab.finger_down(grid, 0.5, 16.5)
  tab.finger_down(grid, 9.5, 9.5, finger: 2)
  tab.finger_move(grid, 12.5, 9.5, finger: 2)
  tab.finger_up(finger: 2)
  tab.finger_move(grid, 2.5, 16.5)
  expect grid_sketch(tab) == ["444"]
  tab.cancel_touch()
  expect grid_sketch(tab).is_empty()
}

test "ink leaves the depths alone, and goes when its cell is erased" {
  tab = open_empty()
  paint_block(tab, 3, (0, 0), (2, 0))
  tab.click("Window")
  drag(tab, (0, 0), (2, 0))
  expect grid_sketch(tab) == ["333"]

  paint_block(tab, 0, (0, 0), (0, 0))
  tab.click("Remove ink")
  drag(tab, (2, 0), (2, 0))
  expect tab.attribute(css(".grid .ink"), "d") == "M1.26 16.2h0.48v0.6h-0.48z"
}

test "every tool cuts out, at any depth, with the mirror and Undo" {
  tab = open_empty()
  paint_block(tab, 3, (0, 0), (1, 0))
  cut_block(tab, (4, 4), (4, 5))
  tab.click("Fill")
  drag(tab, (0, 0), (0, 0))
  for key in ["4", "b", "m", "c"] { tab.press(key) }
  drag(tab, (9, 9), (9, 9))
  expect cells_marked(tab, "opening") == [(0, 0), (1, 0), (4, 4), (4, 5), (9, 9), (21, 9)]
  expect tab.texts(css(".whereabouts")) == ["Column 10, row 10, depth 0, cut out"]
  tab.click("Undo")
  expect cells_marked(tab, "opening") == [(0, 0), (1, 0), (4, 4), (4, 5)]
}

test "an opening shows its depth, and stays open when that's repainted" {
  tab = open_empty()
  paint_block(tab, 3, (0, 0), (1, 0))
  cut_block(tab, (0, 0), (1, 0))
  paint_block(tab, 6, (1, 0), (1, 0))
  expect grid_sketch(tab) == ["36"] and tab.texts(css(".grid text")) == ["3", "6"]
  expect cells_marked(tab, "opening") == [(0, 0), (1, 0)]
}

test "an opening replaces ink, and is closed by ink or by whatever removes it" {
  tab = open_empty()
  paint_block(tab, 3, (0, 0), (3, 0))
  tab.click("Window")
  drag(tab, (0, 0), (3, 0))
  cut_block(tab, (0, 0), (3, 0))
  expect tab.attribute(css(".grid .ink"), "d") == ""

  for column, paint in ["Erase", "Window", "Remove ink"] {
    tab.click(paint)
    drag(tab, (column, 0), (column, 0))
  }

  expect cells_marked(tab, "opening") == [(3, 0)]
  expect tab.attribute(css(".grid .ink"), "d") == "M1.26 16.2h0.48v0.6h-0.48z"
  tab.click("Clear")
  expect cells_marked(tab, "opening").is_empty()
}

test "a click that clears a warning paints one cell, on a page that's scrolled to its end" {
  tab = open_empty()
  tab.resize(1280, 720)
  paint_block(tab, 4, (0, 1), (0, 1))
  tab.click("Brush")
  tab.scroll_by(grid, 0.0, 2000.0)
  wait(1s)
  before = tab.bounding_box(grid)
  point_at_cell(tab, 0, 0)
  tab.pointer_down()

  // The hand shakes a little, at the same height on the screen.
  cells_moved = (tab.bounding_box(grid).y - before.y) / before.height * 17.0
  tab.point_at(grid, 0.6, 16.5 - cells_moved)
  tab.pointer_up()
  expect grid_sketch(tab) == ["4", "4"]
}

fn expect_still_in_drag(tab: BrowserTab, path: [(Int, Int)]) {
  tab.scroll_by(grid, 0.0, 2000.0)
  wait(1s)
  point_at_cell(tab, path[0].0, path[0].1)
  before = tab.bounding_box(grid)
  tab.pointer_down()
  for (column, row) in path {
    point_at_cell(tab, column, row)
    expect tab.bounding_box(grid) == before
  }

  tab.pointer_up()
}

test "the grid holds still under a stroke, whichever warnings come and go" {
  set_time_limit(120s)
  tab = open_empty()
  for (width, height) in [(1280, 720), (1000, 640), (390, 1250)] {
    tab.resize(width, height)
    for side in ["Preview", "Template"] {
      tab.click(side)
      paint_block(tab, 8, (5, 0), (5, 0))
      expect_still_in_drag(tab, [(0, 1), (3, 3), (0, 0), (0, 1)])
      expect tab.count(css(".check.overhang")) == 1 and tab.count(css(".check.thin")) == 1

      tab.click("Erase")
      expect_still_in_drag(tab, [(0, 0), (5, 0), (0, 1), (5, 1)])
      expect tab.is_visible("A blank card")
    }
  }
}
