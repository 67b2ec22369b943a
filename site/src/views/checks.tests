import test_tabs { BrowserTab, css }
import ../helpers {
  cells_marked, click_cell, folds_flat, grid_sketch, headings, medium, open_empty, paint, small,
}

with test_tabs

fn open_gate() -> BrowserTab {
  tab = open_empty()
  paint(tab, 3, columns: (1, 6), rows: (1, 3))
  paint(tab, 1, columns: (3, 4), rows: (1, 2))
  tab
}

test "a blank card says how to begin" { expect headings(open_empty()) == ["A blank card"] }

test "an overhang is marked, counted and measured at the card's size" {
  tab = open_gate()
  expect headings(tab) == ["2 cells overhang"]
  expect cells_marked(tab, "overhang") == [(3, 3), (4, 3)]
  expect tab.has_text(css(".check"), "up to 20 mm more paper")
  tab.type("Card size", small)
  expect tab.has_text(css(".check"), "up to 12 mm more paper")
}

test "each way of mending an overhang works, and can be undone" {
  tab = open_gate()
  tab.click("Prop them up")
  expect grid_sketch(tab) == ["333333", "333333", "333333"]
  expect headings(tab) == [folds_flat] and cells_marked(tab, "overhang").is_empty()
  tab.click("Undo")
  tab.click("Trim them back")
  expect grid_sketch(tab) == ["331133", "331133", "331133"]
}

test "a window outlasts either mend" {
  tab = open_gate()
  tab.click("Window")
  click_cell(tab, 3, 3)
  for mend in ["Prop them up", "Trim them back"] {
    tab.click(mend)
    expect tab.attribute(css(".grid .ink"), "d") == "M2.26 14.2h0.48v0.6h-0.48z"
    tab.click("Undo")
  }
}

test "two thin posts that stand side by side count as two strips" {
  tab = open_empty()
  tab.type("Card size", medium)
  paint(tab, 8, columns: (1, 1), rows: (1, 17))
  paint(tab, 7, columns: (2, 2), rows: (1, 17))
  expect headings(tab)[1] == "2 strips are too thin" and cells_marked(tab, "thin").size == 34
}

test "thin strips are marked by the card's size, and go once they're widened" {
  tab = open_empty()
  paint(tab, 5, columns: (3, 3), rows: (1, 2))
  paint(tab, 1, columns: (10, 10), rows: (1, 1))
  expect headings(tab) == [folds_flat, "1 strip is too thin"]
  expect cells_marked(tab, "thin") == [(3, 1), (3, 2)]

  tab.type("Card size", small)
  expect headings(tab)[1] == "2 strips are too thin"
  paint(tab, 5, columns: (4, 4), rows: (1, 2))
  expect cells_marked(tab, "thin") == [(10, 1)]
}
