import test_tabs { css, role }
import ../helpers { drag, grid, grid_sketch, open_empty, point_at_cell }

with test_tabs

test "keys choose the tool, the depth and the mirror, and undo and redo" {
  tab = open_empty()
  for key in ["k", "7", "m"] { tab.press(key) }
  drag(tab, columns: (15, 16), rows: (1, 2))
  painted: List<Text> = ["..............777", "..............777"]
  expect grid_sketch(tab) == painted
  tab.press("ctrl+z")
  expect grid_sketch(tab).is_empty()
  tab.press("ctrl+shift+z")
  expect grid_sketch(tab) == painted
}

test "Escape or Undo in mid-stroke takes back just that stroke" {
  tab = open_empty()
  drag(tab, columns: (1, 2), rows: (1, 1))
  for key in ["escape", "ctrl+z"] {
    point_at_cell(tab, 4, 1)
    tab.pointer_down()
    expect grid_sketch(tab) == ["44.4"]
    tab.press(key)
    point_at_cell(tab, 6, 1)
    tab.pointer_up()
    expect grid_sketch(tab) == ["44"]
  }
}

test "Redo in mid-stroke does nothing" {
  tab = open_empty()
  drag(tab, columns: (1, 2), rows: (1, 1))
  tab.press("ctrl+z")
  point_at_cell(tab, 4, 1)
  tab.pointer_down()
  tab.press("ctrl+shift+z")
  tab.pointer_up()
  expect grid_sketch(tab) == ["...4"]
}

test "the grid can be painted with the keyboard alone" {
  tab = open_empty()
  tab.press("k")
  tab.focus(grid)
  for _ in 0..16 { tab.press("left") }
  tab.key_down("space")
  for key in ["up", "right", "right"] { tab.press(key) }
  tab.key_up("space")
  for key in ["up", "2", "space"] { tab.press(key) }
  expect grid_sketch(tab) == ["..2", "444", "444"]
  expect tab.texts(css(".whereabouts")) == ["Column 3, row 3, depth 2"]
  tab.press("down")
  expect tab.texts(css(".whereabouts")) == ["Column 3, row 2, depth 4"]
}

test "leaving the grid with Space held ends the stroke" {
  tab = open_empty()
  tab.focus(grid)
  tab.key_down("space")
  tab.press("tab")
  tab.focus(grid)
  tab.press("right")
  expect grid_sketch(tab) == ["...............4"]
}

test "the help opens by its key, and keys don't reach the painting through it" {
  tab = open_empty()
  tab.press("?")
  expect tab.is_visible(role(:dialog, "How it works"))
  expect tab.has_text(css(".help"), "Cut out") and tab.has_text(css(".help"), "isn't held")
  expect tab.has_text(css(".help"), "Fit to building")
  tab.press("ctrl+z")
  tab.click("Got it")
  expect grid_sketch(tab).is_empty() and not tab.is_visible(role(:dialog, "How it works"))
}

test "the help opens at its start, in a window that's too short for it" {
  tab = open_empty()
  tab.resize(1000, 500)
  tab.click("Help")
  expect tab.bounding_box(css(".help h2")).y > tab.bounding_box(css(".help")).y
}
