// Steps and questions that the page tests share. Columns count from 1 at the left, and rows from 1
// at the ground, as they do on the page.
import test_tabs { BrowserTab, css, open_tab }
import ./card/measures { max_depth }
import ./svg_helpers { tiles_in }

// A first and a last, which are both included.
pub type Span = (Int, Int)

pub const all_columns: Span = (1, measures.columns)
pub const all_rows: Span = (1, measures.rows)
pub const grid = css(".grid")
pub const pixels_per_mm = 96.0 / 25.4
pub const folds_flat = "Every column folds flat"

// What the list of sizes offers while the card isn't fitted.
pub const small = "Small, 111 × 75 mm shut"
pub const medium = "Medium, 148 × 100 mm shut"
pub const large = "Large, 185 × 125 mm shut"

pub fn open_empty() -> BrowserTab {
  tab = open_tab("/")
  tab.click("Clear")
  tab
}

pub fn point_at_cell(tab: BrowserTab, column: Int, row: Int) {
  tab.point_at(grid, F64(column) - 0.5, F64(measures.rows - row) + 0.5)
}

// With the tool and the paint that are in hand, from the first column and row to the last.
pub fn drag(tab: BrowserTab, columns: Span = all_columns, rows: Span = all_rows) {
  point_at_cell(tab, columns.0, rows.0)
  tab.pointer_down()
  point_at_cell(tab, columns.1, rows.1)
  tab.pointer_up()
}

pub fn click_cell(tab: BrowserTab, column: Int, row: Int) {
  drag(tab, columns: (column, column), rows: (row, row))
}

// This and `cut_out` leave the Block tool in hand.
pub fn paint(tab: BrowserTab, depth: Int, columns: Span = all_columns, rows: Span = all_rows) {
  tab.click("Block")
  tab.click(if depth == 0 { "Erase" } else { "Depth {depth}" })
  drag(tab, columns: columns, rows: rows)
}

pub fn cut_out(tab: BrowserTab, columns: Span = all_columns, rows: Span = all_rows) {
  tab.click("Block")
  tab.click("Cut out")
  drag(tab, columns: columns, rows: rows)
}

// The column and row of each cell in a block, in the order that `cells_marked` gives them.
pub fn cells(columns: Span = all_columns, rows: Span = all_rows) -> List<(Int, Int)> {
  var block = List<(Int, Int)>()
  for column in columns.0..=columns.1 {
    for row in rows.0..=rows.1 { block.push((column, row)) }
  }

  block
}

// An attribute of each element that matches, all of which have to be children of one parent.
pub fn attributes(tab: BrowserTab, selector: Str, name: Str) -> List<Text> {
  List.filled_by(tab.count(css(selector)), i => {
    tab.attribute(css(":nth-child({i + 1} of {selector})"), name) else panic("there's no {name}")
  })
}

// The columns and rows of the cells that the grid covers with paths of this class.
pub fn cells_marked(tab: BrowserTab, class: Str) -> List<(Int, Int)> {
  tiles_in(attributes(tab, ".grid path.{class}", "d"))
    .map(((x, y)) => (x + 1, measures.rows - y))
    .sorted()
}

// What the grid shows, as lines of depths with the ground last, and without the empty space above
// and to the right.
pub fn grid_sketch(tab: BrowserTab) -> List<Text> {
  var depths = Map<(Int, Int), Int>()
  for depth in 1..=max_depth {
    for cell in cells_marked(tab, "depth-{depth}") { depths[cell] = depth }
  }

  width = depths.keys().map(cell => cell.0).max() else 0
  height = depths.keys().map(cell => cell.1).max() else 0
  List.filled_by(height, y => {
    List.filled_by(width, x => depths.get((x + 1, height - y)).map(d => "{d}") else ".").join("")
  })
}

// The titles of the checks that are under the grid.
pub fn headings(tab: BrowserTab) -> List<Text> { tab.texts(css(".check h2")) }

// The cuts, mountains, valleys and panels, from the Template tab's key.
pub fn counts(tab: BrowserTab) -> List<Text> { tab.texts(css(".key ul li"))[..4].list() }

pub fn has_template(tab: BrowserTab) -> Bool {
  is_offered = tab.is_enabled("Print template")
  expect tab.is_enabled("Download SVG") == is_offered
  expect tab.count(css(".sheet, .printout svg")) == if is_offered { 2 } else { 0 }
  is_offered
}

pub fn download(tab: BrowserTab) -> Text {
  tab.click("Download SVG")
  tab.downloads().last()?.text() else panic("nothing was downloaded")
}

// The card's edge on paper.
pub fn expect_printed(tab: BrowserTab, width_mm: F64, length_mm: F64) {
  tab.set_printing(true)
  edge = tab.bounding_box(css(".printout svg > .line-cut"))
  expect (edge.width / pixels_per_mm).is_near(width_mm, 0.1)
  expect (edge.height / pixels_per_mm).is_near(length_mm, 0.1)
  tab.set_printing(false)
}

// An address for `open_tab` or `visit`.
pub fn copy_link(tab: BrowserTab) -> Text {
  tab.click("Copy link")
  link = tab.copied() else panic("nothing was copied")
  expect link.starts_with("http")
  "/#{link.cut('#').1 else ""}"
}
