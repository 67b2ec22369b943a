// Steps and questions that the page tests share.
import test_tabs { BrowserTab, css, open_tab }
import ./card/measures { columns, max_depth, rows }

pub const grid = css(".grid")

pub fn open_empty() -> BrowserTab {
  tab = open_tab("/")
  tab.click("Clear")
  tab
}

pub fn point_at_cell(tab: BrowserTab, column: Int, row: Int) {
  tab.point_at(grid, F64(column) + 0.5, F64(rows - row) - 0.5)
}

pub fn drag(tab: BrowserTab, from: (Int, Int), to: (Int, Int)) {
  point_at_cell(tab, from.0, from.1)
  tab.pointer_down()
  point_at_cell(tab, to.0, to.1)
  tab.pointer_up()
}

pub fn paint_block(tab: BrowserTab, depth: Int, from: (Int, Int), to: (Int, Int)) {
  tab.click("Block")
  tab.click(if depth == 0 { "Erase" } else { "Depth {depth}" })
  drag(tab, from, to)
}

pub fn cut_block(tab: BrowserTab, from: (Int, Int), to: (Int, Int)) {
  tab.click("Block")
  tab.click("Cut out")
  drag(tab, from, to)
}

pub fn numbers_in(text: Str) -> List<F64> {
  var spaced = ""
  for c in text.chars {
    spaced.push_char(if c.is_digit() or c is '.' | '-' { c } else { ' ' })
  }

  spaced.words().list().filter_map(word => word.to_float())
}

// An attribute of each element that matches, all of which have to be children of one parent.
pub fn attributes(tab: BrowserTab, selector: Str, name: Str) -> List<Text> {
  List.filled_by(tab.count(css(selector)), i => {
    tab.attribute(css(":nth-child({i + 1} of {selector})"), name) else panic("there's no {name}")
  })
}

// The unit squares in some paths that are made of rectangles one unit high.
pub fn tiles_in(paths: [Text]) -> List<(Int, Int)> {
  var tiles = List<(Int, Int)>()
  for run in numbers_in(paths.join("")).map(n => n.to_int_clamped()).chunks(5) {
    for x in run[0]..run[0] + run[2] { tiles.push((x, run[1])) }
  }

  tiles.sorted()
}

// The columns and rows of the cells that the grid covers with paths of this class.
pub fn cells_marked(tab: BrowserTab, class: Str) -> List<(Int, Int)> {
  tiles_in(attributes(tab, ".grid path.{class}", "d")).map(((x, y)) => (x, rows - 1 - y)).sorted()
}

// What the grid shows, as lines of depths with the ground last, and without the empty space above
// and to the right.
pub fn grid_sketch(tab: BrowserTab) -> List<Text> {
  var depths = Map<(Int, Int), Int>()
  for depth in 1..=max_depth {
    for cell in cells_marked(tab, "depth-{depth}") { depths[cell] = depth }
  }

  width = (depths.keys().map(cell => cell.0).max() else -1) + 1
  height = (depths.keys().map(cell => cell.1).max() else -1) + 1
  lines = List.filled_by(height, row => {
    List.filled_by(width, column => depths.get((column, row)).map(d => "{d}") else ".").join("")
  })

  lines.reversed()
}
