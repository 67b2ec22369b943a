// What openings do to the template and the warnings, as the page shows them.
import test_tabs { BrowserTab, css, open_tab }
import ./helpers {
  attributes, cells, cells_marked, click_cell, copy_link, counts, cut_out, download, drag,
  folds_flat, grid_sketch, has_template, headings, medium, open_empty, paint, point_at_cell, small,
}
import ./svg_helpers { tiles_in, waste_in }

with test_tabs

fn open_wall() -> BrowserTab {
  tab = open_empty()
  paint(tab, 4, columns: (11, 21), rows: (1, 8))
  tab.click("Template")
  tab
}

// The squares of the flat sheet that the file marks as waste, from its top left corner.
fn waste(tab: BrowserTab) -> List<(Int, Int)> { waste_in(download(tab)).keys().sorted() }

test "a doorway is one hole, which a reload and a link both bring back" {
  tab = open_wall()
  expect counts(tab) == ["2 cuts", "1 mountain fold", "4 valley folds", "4 panels"]
  cut_out(tab, columns: (15, 17), rows: (1, 4))
  friend = open_tab(copy_link(tab), browser: "phone")
  tab.reload()
  for page in [tab, friend] {
    page.click("Template")
    expect headings(page) == [folds_flat] and has_template(page)
    expect counts(page) == ["6 cuts", "1 mountain fold", "5 valley folds", "4 panels"]
    expect waste(page) == List.filled_by(12, i => (17 + i / 4, 25 + i % 4))
    expect page.attribute(css(".sheet .line-valley"), "d")
      == "M13 29h4M20 29h4M0 25h13M24 25h13M13 17h11"
  }
}

test "openings at two depths that lie side by side on the sheet are one hole" {
  tab = open_wall()
  paint(tab, 3, columns: (16, 21), rows: (1, 8))
  cut_out(tab, columns: (15, 15), rows: (4, 4))
  cut_out(tab, columns: (16, 16), rows: (3, 3))
  expect waste(tab) == [(17, 25), (18, 25)]
  expect counts(tab) == ["8 cuts", "2 mountain folds", "5 valley folds", "5 panels"]
  expect tab.attribute(css(".sheet .line-cut"), "d")
    == "M0 0h37v50h-37zM13 17v12M17 25v1M18 26v3M18 20v5M19 25v1M24 17v11M17 26h2M17 25h2"
}

test "cutting under a lintel leaves a doorway, in one step" {
  tab = open_wall()
  wall = grid_sketch(tab)
  paint(tab, 0, columns: (15, 17), rows: (1, 4))
  expect headings(tab) == ["12 cells overhang"]
  for place in [".check", ".withheld"] {
    tab.click(css("{place} button", text: "Cut under them"))
    expect grid_sketch(tab) == wall
      and cells_marked(tab, "opening") == cells(columns: (15, 17), rows: (1, 4))
    expect headings(tab) == [folds_flat] and has_template(tab)
    tab.click("Undo")
    expect headings(tab) == ["12 cells overhang"] and cells_marked(tab, "opening").is_empty()
  }
}

test "cutting under isn't offered if it would leave paper that isn't held" {
  tab = open_empty()
  tab.click("Template")
  paint(tab, 4, columns: (11, 13), rows: (5, 6))
  for place in [".check", ".withheld"] {
    expect tab.texts(css("{place} button")) == ["Prop them up", "Trim them back"]
  }
}

test "a wall with no foot isn't held, until one cell of that is closed" {
  tab = open_wall()
  cut_out(tab, columns: (11, 21), rows: (1, 1))
  expect headings(tab) == ["77 cells aren't held"] and not has_template(tab)
  expect cells_marked(tab, "unheld") == cells(columns: (11, 21), rows: (2, 8))
  expect tab.has_text(css(".withheld"), "isn't held") and not tab.is_visible("Prop them up")
  tab.set_printing(true)
  expect tab.is_visible("There's no template to print, because some of this card isn't held.")
  tab.set_printing(false)

  tab.click("Remove ink")
  click_cell(tab, 16, 1)
  expect headings(tab) == [folds_flat] and has_template(tab)
  tab.type("Card size", small)
  expect headings(tab) == [folds_flat, "1 strip is too thin"] and has_template(tab)
}

test "a wall isn't held if its ledge has lost its fold to the back" {
  tab = open_wall()
  cut_out(tab, columns: (11, 21), rows: (9, 9))
  expect headings(tab) == ["88 cells aren't held"] and not has_template(tab)
  expect cells_marked(tab, "unheld") == cells(columns: (11, 21), rows: (1, 8))
}

test "a cell that's cut all round isn't held, and can be cut out too" {
  tab = open_wall()
  for (column, row) in [(15, 4), (17, 4), (16, 3), (16, 5)] {
    cut_out(tab, columns: (column, column), rows: (row, row))
  }

  expect headings(tab) == ["1 cell isn't held"] and not has_template(tab)
  expect cells_marked(tab, "unheld") == cells(columns: (16, 16), rows: (4, 4))
  cut_out(tab, columns: (16, 16), rows: (4, 4))
  expect has_template(tab) and counts(tab)[0] == "14 cuts"
  expect waste(tab) == [(17, 25), (18, 24), (18, 25), (18, 26), (19, 25)]
}

test "the check for paper that isn't held waits until there are no overhangs" {
  tab = open_wall()
  cut_out(tab, columns: (11, 21), rows: (1, 1))
  paint(tab, 1, columns: (1, 2), rows: (2, 2))
  expect headings(tab) == ["2 cells overhang"] and cells_marked(tab, "unheld").is_empty()
  tab.click(css(".check button", text: "Trim them back"))
  expect headings(tab) == ["77 cells aren't held"]
}

test "the Template tab and a screen reader speak of overhangs first, and then of unheld paper" {
  tab = open_wall()
  cut_out(tab, columns: (11, 21), rows: (1, 1))
  paint(tab, 1, columns: (1, 2), rows: (2, 2))
  expect tab.texts(css(".withheld p"))
    == ["This card wouldn't fold flat. Mend the red cells in the painting first."]
  point_at_cell(tab, 1, 2)
  expect tab.texts(css(".whereabouts")) == ["Column 1, row 2, depth 1, overhanging"]

  tab.click(css(".withheld button", text: "Trim them back"))
  expect tab.texts(css(".withheld p"))
    == ["Some of this card isn't held. Mend the violet cells in the painting first."]
  point_at_cell(tab, 16, 5)
  expect tab.texts(css(".whereabouts")) == ["Column 16, row 5, depth 4, not held"]
}

test "a post between two openings is a thin strip, once it's long enough" {
  tab = open_wall()
  for column in [14, 16] { cut_out(tab, columns: (column, column), rows: (1, 6)) }
  expect headings(tab) == [folds_flat]
  for column in [14, 16] { cut_out(tab, columns: (column, column), rows: (1, 7)) }
  expect headings(tab) == [folds_flat, "1 strip is too thin"] and has_template(tab)
  expect cells_marked(tab, "thin") == cells(columns: (15, 15), rows: (1, 7))
}

test "a bar between two openings is a thin strip, once it's long enough" {
  tab = open_wall()
  for row in [3, 5] { cut_out(tab, columns: (13, 18), rows: (row, row)) }
  expect headings(tab) == [folds_flat]
  for row in [3, 5] { cut_out(tab, columns: (13, 19), rows: (row, row)) }
  expect headings(tab) == [folds_flat, "1 strip is too thin"] and has_template(tab)
  expect cells_marked(tab, "thin") == cells(columns: (13, 19), rows: (4, 4))
}

test "a thin tower with a window is still one strip, and only its paper is marked" {
  tab = open_empty()
  tab.click("Template")
  tab.type("Card size", medium)
  paint(tab, 8, columns: (15, 16), rows: (1, 17))
  expect headings(tab) == [folds_flat, "1 strip is too thin"]
  cut_out(tab, columns: (15, 15), rows: (13, 13))
  expect headings(tab) == [folds_flat, "1 strip is too thin"] and has_template(tab)
  expect cells_marked(tab, "thin")
    == cells(columns: (15, 16), rows: (1, 17)).filter(cell => cell != (15, 13))
  expect tiles_in(attributes(tab, ".sheet .thin", "d"))
    == List.filled_by(50, i => (17 + i / 25, 8 + i % 25)).filter(tile => tile != (17, 20))
}

fn open_seesaw() -> BrowserTab {
  tab = open_empty()
  tab.click("Template")
  paint(tab, 6, columns: (10, 15), rows: (1, 3))
  paint(tab, 4, columns: (16, 18), rows: (1, 3))
  paint(tab, 4, columns: (10, 12), rows: (4, 6))
  paint(tab, 2, columns: (13, 18), rows: (4, 6))
  cut_out(tab, columns: (10, 15), rows: (1, 3))
  cut_out(tab, columns: (13, 18), rows: (4, 6))
  tab
}

test "a ledge whose folds are on one line isn't held, until it has one on another" {
  tab = open_seesaw()
  for _ in 0..2 {
    expect headings(tab) == ["9 cells aren't held"] and not has_template(tab)
    expect cells_marked(tab, "unheld") == cells(columns: (10, 18), rows: (3, 3))
    tab.click("Fit to building")
  }

  expect tab.has_text(css(".check"), "on one line")
  tab.click("Remove ink")
  drag(tab, columns: (17, 18), rows: (4, 6))
  expect headings(tab) == [folds_flat] and has_template(tab)
}

test "cutting under isn't offered if it would leave a ledge that rocks" {
  tab = open_seesaw()
  paint(tab, 2, columns: (22, 28), rows: (1, 4))
  paint(tab, 0, columns: (24, 26), rows: (1, 2))
  expect tab.texts(css(".check button")) == ["Prop them up", "Trim them back"]
  tab.click("Remove ink")
  drag(tab, columns: (17, 18), rows: (4, 6))
  expect tab.is_visible(css(".check button", text: "Cut under them"))
}
