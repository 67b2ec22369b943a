// The owner's cases for openings. As in the ticket, columns and rows count from 1 here, and each
// pair is a first and a last.
import test_tabs { BrowserTab, css }
import ./helpers { cells_marked, cut_block, drag, open_empty, paint_block }

with test_tabs

const folds_flat = "Every column folds flat"

fn paint(tab: BrowserTab, depth: Int, columns: (Int, Int), rows: (Int, Int)) {
  paint_block(tab, depth, (columns.0 - 1, rows.0 - 1), (columns.1 - 1, rows.1 - 1))
}

fn cut_out(tab: BrowserTab, columns: (Int, Int), rows: (Int, Int)) {
  cut_block(tab, (columns.0 - 1, rows.0 - 1), (columns.1 - 1, rows.1 - 1))
}

// These are as `cells_marked` gives them.
fn cells(columns: (Int, Int), rows: (Int, Int)) -> List<(Int, Int)> {
  var block = List<(Int, Int)>()
  for column in columns.0 - 1..columns.1 {
    for row in rows.0 - 1..rows.1 { block.push((column, row)) }
  }

  block
}

fn open_wall() -> BrowserTab {
  tab = open_empty()
  paint(tab, 4, (11, 21), (1, 8))
  tab.click("Template")
  tab
}

fn headings(tab: BrowserTab) -> List<Text> { tab.texts(css(".check h2")) }

fn counts(tab: BrowserTab) -> List<Text> { tab.texts(css(".key ul li"))[..4].list() }

fn has_template(tab: BrowserTab) -> Bool {
  is_offered = tab.is_enabled("Print template")
  expect tab.is_enabled("Download SVG") == is_offered
  expect tab.count(css(".sheet, .printout svg")) == if is_offered { 2 } else { 0 }
  is_offered
}

test "a wall with no foot isn't held, until one cell of that is closed" {
  tab = open_wall()
  cut_out(tab, (11, 21), (1, 1))
  expect headings(tab) == ["77 cells aren't held"] and not has_template(tab)
  expect cells_marked(tab, "unheld") == cells((11, 21), (2, 8))
  expect tab.has_text(css(".withheld"), "isn't held") and not tab.is_visible("Prop them up")
  tab.set_printing(true)
  expect tab.is_visible("There's no template to print, because some of this card isn't held.")
  tab.set_printing(false)

  tab.click("Remove ink")
  drag(tab, (15, 0), (15, 0))
  expect headings(tab) == [folds_flat] and has_template(tab)
  tab.type("Card size", "Small, 111 × 75 mm shut")
  expect headings(tab) == [folds_flat, "1 strip is too thin"] and has_template(tab)
}

test "a wall isn't held if its ledge has lost its fold to the back" {
  tab = open_wall()
  cut_out(tab, (11, 21), (9, 9))
  expect headings(tab) == ["88 cells aren't held"] and not has_template(tab)
  expect cells_marked(tab, "unheld") == cells((11, 21), (1, 8))
}

test "a cell that's cut all round isn't held, and can be cut out too" {
  tab = open_wall()
  for (column, row) in [(15, 4), (17, 4), (16, 3), (16, 5)] {
    cut_out(tab, (column, column), (row, row))
  }

  expect headings(tab) == ["1 cell isn't held"] and not has_template(tab)
  expect cells_marked(tab, "unheld") == cells((16, 16), (4, 4))
  cut_out(tab, (16, 16), (4, 4))
  expect has_template(tab) and counts(tab)[0] == "14 cuts"
}

test "the check for paper that isn't held waits until there are no overhangs" {
  tab = open_wall()
  cut_out(tab, (11, 21), (1, 1))
  paint(tab, 1, (1, 2), (2, 2))
  expect headings(tab) == ["2 cells overhang"] and cells_marked(tab, "unheld").is_empty()
  tab.click(css(".check button", text: "Trim them back"))
  expect headings(tab) == ["77 cells aren't held"]
}
