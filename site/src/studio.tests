import test_tabs { TabStorageArea, css, open_blank_tab, open_tab }
import ./card/painting { sketch }
import ./helpers { grid_sketch, open_empty, paint, point_at_cell, small }

with test_tabs

test "the painting and its size outlast a reload, and an unfinished stroke doesn't" {
  tab = open_empty()
  paint(tab, 2, columns: (1, 2), rows: (1, 1))
  paint(tab, 3, columns: (3, 3), rows: (1, 1))
  tab.click("Undo")
  tab.type("Card size", small)
  point_at_cell(tab, 6, 1)
  tab.pointer_down()
  tab.reload()
  expect grid_sketch(tab) == ["22"] and tab.value("Card size") == "small"
}

test "two tabs share a painting, and Undo in one can't erase the other's work" {
  first = open_empty()
  paint(first, 2, columns: (1, 2), rows: (1, 1))
  second = open_tab("/")
  paint(second, 5, columns: (3, 3), rows: (1, 1))
  expect grid_sketch(first) == ["225"] and first.is_disabled("Undo")
}

test "a stroke that's under way is added to what another tab has just painted" {
  first = open_empty()
  second = open_tab("/")
  first.finger_down(helpers.grid, 0.5, 16.5)
  paint(second, 5, columns: (3, 3), rows: (1, 1))
  first.finger_up()
  expect grid_sketch(second) == ["4.5"]
}

test "a saved painting that can't be read gives way to the example" {
  for area in [TabStorageArea.local, :unsent] {
    tab = open_tab("/", browser: area.name)
    tab.store(area, "painting", `"nonsense"`)
    tab.reload()
    expect grid_sketch(tab).size == 17
  }
}

test "a painting that an earlier version saved is opened, and can be carried on or cleared" {
  tab = open_blank_tab()
  tab.store(:local, "painting", "\"{encode(sketch(["22"]))}\"")
  tab.visit("/")
  paint(tab, 3, columns: (3, 3), rows: (1, 1))
  tab.reload()
  expect grid_sketch(tab) == ["223"]
  tab.click("Clear")
  tab.reload()
  expect grid_sketch(tab).is_empty()
}

test "painting goes on when the browser has no room to save it" {
  tab = open_empty()
  tab.set_storage_full(true)
  paint(tab, 2, columns: (1, 2), rows: (1, 1))
  paint(tab, 3, columns: (3, 3), rows: (1, 1))
  expect grid_sketch(tab) == ["223"]
  expect tab.has_text(css("body"), "Your changes couldn't be saved on this device.")
}
