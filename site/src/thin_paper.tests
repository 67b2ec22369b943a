// The page's warnings about thin paper that isn't straight.
import test_tabs { BrowserTab, css }
import ./helpers {
  Span, all_columns, all_rows, attributes, cells, cells_marked, cut_out, drag, folds_flat,
  has_template, headings, large, medium, open_empty, paint, small,
}
import ./svg_helpers { tiles_in }

with test_tabs

fn open_wide_wall() -> BrowserTab {
  tab = open_empty()
  tab.click("Template")
  paint(tab, 4, columns: (5, 27), rows: (1, 16))
  tab
}

// The top three rows of that wall, over one wide opening.
fn open_lintel() -> BrowserTab {
  tab = open_wide_wall()
  cut_out(tab, columns: (5, 27), rows: (1, 13))
  tab.click("Remove ink")
  tab
}

// Returns the cells that it closed.
fn close(tab: BrowserTab, columns: Span = all_columns, rows: Span = all_rows) -> List<(Int, Int)> {
  drag(tab, columns: columns, rows: rows)
  cells(columns: columns, rows: rows)
}

fn close_brace(tab: BrowserTab, width: Int) -> List<(Int, Int)> {
  var brace = List<(Int, Int)>()
  for row in 1..=13 {
    brace.append(close(tab, columns: (9 + row, 8 + row + width), rows: (row, row)))
  }

  brace
}

fn expect_one_warning(tab: BrowserTab, amber: [(Int, Int)]) {
  expect headings(tab) == [folds_flat, "1 strip is too thin"] and has_template(tab)
  expect cells_marked(tab, "thin") == amber.sorted()
  expect tiles_in(attributes(tab, ".sheet .thin", "d")).size == amber.size
}

fn advice(tab: BrowserTab) -> Text { tab.texts(css(".check.thin p"))[0] }

test "a diagonal brace that narrows to one square is a thin strip" {
  set_time_limit(120s)
  tab = open_lintel()
  brace = close_brace(tab, 2)
  for size in [small, medium] {
    tab.type("Card size", size)
    expect_one_warning(tab, brace)
  }
}

test "on Large, a brace is amber apart from its ends, and the advice suits the size" {
  set_time_limit(120s)
  tab = open_lintel()
  amber = close_brace(tab, 2).filter(((_, row)) => 2 <= row <= 12)
  expect amber.size == 22
  expect_one_warning(tab, amber)

  tab.click("Fit to building")
  expect tab.texts(css("option"))[2] == "Large, 145 × 100 mm shut"
  expect_one_warning(tab, amber)
  expect advice(tab).ends_with("Make the amber parts wider, lower or shallower.")
  tab.type("Card size", "Medium, 116 × 80 mm shut")
  expect advice(tab).ends_with("Make the amber parts wider, or try a larger card.")
}

test "a straight strip inside a crooked one is counted once" {
  tab = open_lintel()
  lower = close(tab, columns: (16, 16), rows: (1, 9))
  upper = close(tab, columns: (17, 17), rows: (9, 13))
  expect_one_warning(tab, lower + upper)
}

test "two crooked posts are two strips" {
  tab = open_lintel()
  amber = close(tab, columns: (10, 10), rows: (1, 7))
    + close(tab, columns: (11, 11), rows: (7, 13))
    + close(tab, columns: (22, 22), rows: (1, 7))
    + close(tab, columns: (21, 21), rows: (7, 13))
  expect headings(tab) == [folds_flat, "2 strips are too thin"]
  expect cells_marked(tab, "thin") == amber.sorted()
}

test "a thin post is still one if it steps sideways" {
  tab = open_lintel()
  lower = close(tab, columns: (16, 16), rows: (1, 7))
  upper = close(tab, columns: (17, 17), rows: (7, 13))
  expect_one_warning(tab, lower + upper)
}

test "a thin post is still one if it has a loose square on its side" {
  tab = open_lintel()
  post = close(tab, columns: (16, 16), rows: (1, 13))
  loose = close(tab, columns: (17, 17), rows: (7, 7))
  expect_one_warning(tab, post + loose)
}

// README.md gives this as a limit.
test "a tab that's two squares high ends a post's warning" {
  tab = open_lintel()
  _ = close(tab, columns: (16, 16), rows: (1, 13))
  _ = close(tab, columns: (17, 17), rows: (7, 8))
  expect headings(tab) == [folds_flat]
}

test "a wall that stands between the corners of two openings is too thin there, on Small" {
  tab = open_empty()
  tab.click("Template")
  paint(tab, 4, columns: (11, 21), rows: (1, 8))
  cut_out(tab, columns: (11, 15), rows: (1, 1))
  cut_out(tab, columns: (17, 21), rows: (2, 2))
  expect headings(tab) == [folds_flat]
  tab.type("Card size", small)
  expect_one_warning(tab, cells(columns: (16, 16), rows: (1, 2)))
}

test "a wide brace has no warning" {
  set_time_limit(120s)
  tab = open_lintel()
  _ = close_brace(tab, 4)
  for size in [small, medium, large] {
    tab.type("Card size", size)
    expect headings(tab) == [folds_flat]
  }
}

test "a window of four panes has no warning, since its bars hold each other" {
  tab = open_wide_wall()
  for columns in [(13, 15), (17, 19)] {
    for rows in [(2, 6), (8, 12)] { cut_out(tab, columns: columns, rows: rows) }
  }

  expect headings(tab) == [folds_flat]
}
