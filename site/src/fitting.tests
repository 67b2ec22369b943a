// What "Fit to building" does to the card, on the screen, on paper and in the file.
import test_tabs { BrowserTab, css, open_tab }
import ./helpers {
  attributes, cells_marked, click_cell, copy_link, counts, cut_out, download, expect_printed,
  folds_flat, grid_sketch, has_template, headings, large, open_empty, paint, pixels_per_mm,
  point_at_cell, small,
}
import ./svg_helpers { edge_of, labels, path_in, tags_in }

with test_tabs

const switch = "Fit to building"

fn open_fitted() -> BrowserTab {
  tab = open_empty()
  tab.click(switch)
  tab.click("Template")
  tab
}

fn open_house() -> BrowserTab {
  tab = open_fitted()
  paint(tab, 2, columns: (11, 21), rows: (1, 8))
  tab
}

fn sizes(tab: BrowserTab) -> List<Text> { tab.texts(css("option")) }

fn large_size(tab: BrowserTab) -> Text { sizes(tab)[2] }

test "the house's card is 85 by 55 mm, until the switch is turned off" {
  tab = open_house()
  expect sizes(tab)
    == ["Small, 51 × 33 mm shut", "Medium, 68 × 44 mm shut", "Large, 85 × 55 mm shut"]
  expect counts(tab) == ["2 cuts", "1 mountain fold", "4 valley folds", "4 panels"]
  expect_printed(tab, 85.0, 110.0)

  file = download(tab)
  for (id, path) in [
    ("cut", "M0 0h17v22h-17zM3 3v10M14 3v10"),
    ("mountain", "M3 5h11"),
    ("valley", "M3 13h11M0 11h3M14 11h3M3 3h11"),
  ] {
    expect path_in(file, id) == path
    expect attributes(tab, ".sheet > .line-{id}", "d") == [path]
    expect attributes(tab, ".printout svg > .line-{id}", "d") == [path]
  }

  expect attributes(tab, ".sheet", "viewBox") == ["-0.46 -0.46 17.92 22.92"]
  expect attributes(tab, ".sheet .ledges", "d") == ["M3 4h11v1h-11zM3 3h11v1h-11z"]

  house = grid_sketch(tab)
  tab.click(switch)
  expect large_size(tab) == large and grid_sketch(tab) == house
  expect edge_of(download(tab)) == (37, 50)
}

test "the house has the same template wherever it's painted" {
  tab = open_house()
  middle = download(tab)
  for left in [1, 21] {
    tab.click("Clear")
    paint(tab, 2, columns: (left, left + 10), rows: (1, 8))
    expect download(tab) == middle
  }
}

test "a window or an opening in the sky is kept on the card" {
  tab = open_house()
  tab.click("Round window")
  click_cell(tab, 25, 12)
  expect large_size(tab) == "Large, 105 × 75 mm shut"
  window = path_in(download(tab), "ink")
  expect window.starts_with("M17.2 3.5A") and attributes(tab, ".printout .ink", "d") == [window]

  tab.click("Undo")
  expect large_size(tab) == "Large, 85 × 55 mm shut"
  cut_out(tab, columns: (25, 25), rows: (12, 12))
  expect large_size(tab) == "Large, 105 × 75 mm shut" and counts(tab)[0] == "6 cuts"
  expect path_in(download(tab), "waste") == "M17 3h1v1h-1z"
}

test "the card is fitted while there's no template" {
  tab = open_house()
  paint(tab, 0, columns: (15, 17), rows: (1, 4))
  expect headings(tab) == ["12 cells overhang"] and not has_template(tab)
  expect large_size(tab) == "Large, 85 × 55 mm shut"
  tab.click(css(".check button", text: "Cut under them"))
  expect large_size(tab) == "Large, 85 × 55 mm shut" and edge_of(download(tab)) == (17, 22)
  expect counts(tab) == ["6 cuts", "1 mountain fold", "5 valley folds", "4 panels"]
}

test "Gatehouse's card is 185 by 90 mm" {
  tab = open_fitted()
  tab.click("Examples")
  tab.click("Gatehouse")
  expect large_size(tab) == "Large, 185 × 90 mm shut" and headings(tab) == [folds_flat]
  expect counts(tab) == ["72 cuts", "24 mountain folds", "33 valley folds", "40 panels"]
  expect_printed(tab, 185.0, 180.0)
}

test "the smallest card has the same warning, and its whole key" {
  tab = open_empty()
  tab.type("Card size", small)
  paint(tab, 1, columns: (16, 16), rows: (1, 1))
  for shut in ["111 × 75", "21 × 12"] {
    expect sizes(tab)[0] == "Small, {shut} mm shut"
    expect headings(tab) == [folds_flat, "1 strip is too thin"]
    expect cells_marked(tab, "thin") == [(16, 1)]
    if not tab.is_checked(switch) { tab.click(switch) }
  }

  expect_printed(tab, 21.0, 24.0)
  tags = tags_in(download(tab))
  expect tags.filter(tag => tag.name == "text").map(tag => tag.text) == labels
  for name in ["width", "height", "viewBox"] {
    expect tab.attribute(css(".printout svg"), name) == tags[0].get(name)
  }

  tab.set_printing(true)
  picture = tab.bounding_box(css(".printout svg"))
  for label in labels {
    box = tab.bounding_box(css(".printout text", text: label))
    expect picture.x < box.x and box.x + box.width < picture.x + picture.width
    expect box.y + box.height < picture.y + picture.height and box.height > 2.4 * pixels_per_mm
  }
}

test "a narrow card's file is as wide as its key, whose labels keep their places" {
  tab = open_fitted()
  paint(tab, 2, columns: (15, 17), rows: (1, 3))
  cut_out(tab, columns: (16, 16), rows: (2, 2))
  for i, measures in [("113mm", "44mm"), ("116mm", "56mm"), ("119mm", "68mm")] {
    tab.type("Card size", sizes(tab)[i])
    svg = tags_in(download(tab))[0]
    expect (svg.get("width"), svg.get("height")) == measures
  }

  texts = tags_in(download(tab)).filter(tag => tag.name == "text")
  expect texts.map(tag => tag.text) == labels + ["Waste"]
  expect texts.map(tag => tag.get("x")) == ["2.5", "9.7", "16.9", "21.68"]
  expect texts.all(tag => tag.get("y") == "13.06")
}

test "the switch starts off, is remembered, and isn't in a link" {
  tab = open_empty()
  expect not tab.is_checked(switch)
  tab.click(switch)
  expect large_size(tab) == large
  paint(tab, 2, columns: (11, 21), rows: (1, 8))
  tab.reload()
  expect tab.is_checked(switch) and large_size(tab) == "Large, 85 × 55 mm shut"

  friend = open_tab(copy_link(tab), browser: "phone")
  expect grid_sketch(friend) == grid_sketch(tab)
  expect not friend.is_checked(switch) and large_size(friend) == large
}

test "the switch isn't a step for Undo, and the keys work while it has the focus" {
  tab = open_empty()
  paint(tab, 2, columns: (11, 21), rows: (1, 8))
  tab.click(switch)
  tab.press_in(switch, "ctrl+z")
  expect grid_sketch(tab).is_empty() and tab.is_checked(switch)
  tab.click(switch)
  tab.click("Redo")
  expect grid_sketch(tab).size == 8 and not tab.is_checked(switch)
}

test "the card follows a stroke that's under way, and another tab's switch" {
  tab = open_house()
  point_at_cell(tab, 22, 1)
  tab.pointer_down()
  point_at_cell(tab, 24, 10)
  expect large_size(tab) == "Large, 100 × 65 mm shut"
  expect attributes(tab, ".sheet", "viewBox") == ["-0.54 -0.54 21.08 27.08"]
  tab.press("escape")
  expect large_size(tab) == "Large, 85 × 55 mm shut"

  open_tab("/").click(switch)
  expect not tab.is_checked(switch) and large_size(tab) == large
}

test "each size in the list is the card that it gives, where a doorway needs more floor" {
  tab = open_fitted()
  paint(tab, 8, columns: (1, 20), rows: (1, 2))
  cut_out(tab, columns: (4, 16), rows: (1, 1))
  expect sizes(tab)
    == ["Small, 78 × 33 mm shut", "Medium, 104 × 44 mm shut", "Large, 130 × 50 mm shut"]
  for i, length in [22, 22, 20] {
    tab.type("Card size", sizes(tab)[i])
    expect edge_of(download(tab)) == (26, length)
  }
}

// README.md gives this as a limit.
test "the floor in front of a doorway can be a crooked strip, with no warning" {
  tab = open_fitted()
  paint(tab, 7, columns: (11, 21), rows: (1, 1))
  for column in 12..=20 by 2 { paint(tab, 8, columns: (column, column), rows: (1, 1)) }
  cut_out(tab, columns: (12, 20), rows: (1, 1))
  expect large_size(tab) == "Large, 85 × 45 mm shut"
  expect headings(tab) == [folds_flat] and has_template(tab)
}

test "the template fills its frame, however small the card" {
  tab = open_fitted()
  paint(tab, 1, columns: (16, 16), rows: (1, 1))
  (frame, paper) = (tab.bounding_box(css(".frame")), tab.bounding_box(css(".sheet .paper")))
  expect 0.9 * frame.width < paper.width < frame.width and paper.height < frame.height
}

test "Download and Print stay together, in view under the switch or beside it" {
  tab = open_house()
  for width in [1000, 1280, 1400, 1920] {
    tab.resize(width, 800)
    print = tab.bounding_box("Print template")
    expect tab.bounding_box("Download SVG").y == print.y
    expect print.y + print.height - tab.bounding_box(css(".page")).y < 800.0
  }
}
