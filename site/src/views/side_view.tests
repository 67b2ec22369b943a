import test_tabs { css }
import ../helpers { attributes, cut_out, open_empty, paint, point_at_cell, small }

with test_tabs

test "the side view follows the pointer, and measures that column" {
  tab = open_empty()
  paint(tab, 3, columns: (1, 2), rows: (1, 2))
  paint(tab, 1, columns: (2, 2), rows: (1, 1))

  point_at_cell(tab, 1, 10)
  expect tab.texts(css(".side-view h2")) == ["Column 1, from the side"]
  expect attributes(tab, ".folded .stretch", "d")
    == ["M25 25L3 25", "M3 25L3 23", "M3 23L0 23", "M0 23L0 0"]
  expect attributes(tab, ".unfolded rect:not(.sheet-edge)", "x") == ["0", "22", "24", "27"]
  expect tab.texts(css(".amount")) == ["125 mm upright", "125 mm level"]
  expect tab.texts(css(".total")) == ["Unfolded, it's exactly the sheet's 250 mm."]

  point_at_cell(tab, 2, 10)
  expect tab.texts(css(".amount")) == ["125 mm upright", "135 mm level", "10 mm of underside"]
  expect tab.texts(css(".total")) == ["Unfolded, it needs 270 mm, and the sheet has 250 mm."]
}

test "the side view measures at the chosen size" {
  tab = open_empty()
  tab.type("Card size", small)
  expect tab.texts(css(".amount")) == ["75 mm upright", "75 mm level"]
  expect tab.texts(css(".total")) == ["Unfolded, it's exactly the sheet's 150 mm."]
}

test "an opening is a gap from the side, and its waste is part of the sheet's length" {
  tab = open_empty()
  paint(tab, 3, columns: (1, 2), rows: (1, 4))
  cut_out(tab, columns: (1, 1), rows: (2, 3))
  expect attributes(tab, ".folded .stretch", "d")
    == ["M25 25L3 25", "M3 25L3 24", "M3 22L3 21", "M3 21L0 21", "M0 21L0 0"]
  expect attributes(tab, ".unfolded .waste", "x") == ["23"]
  expect attributes(tab, ".unfolded .waste", "width") == ["2"]
  expect tab.texts(css(".amount")) == ["115 mm upright", "125 mm level", "10 mm of waste"]
  expect tab.texts(css(".total")) == ["Unfolded, it's exactly the sheet's 250 mm."]

  point_at_cell(tab, 2, 2)
  expect tab.texts(css(".amount")) == ["125 mm upright", "125 mm level"]
}

test "the side view measures a fitted card, and says which columns are off it" {
  tab = open_empty()
  tab.click("Fit to building")
  paint(tab, 2, columns: (11, 21), rows: (1, 8))
  for column in [16, 8, 24] {
    point_at_cell(tab, column, 1)
    expect tab.texts(css(".amount")) == ["55 mm upright", "55 mm level"]
    expect tab.texts(css(".total")) == ["Unfolded, it's exactly the sheet's 110 mm."]
  }

  for column in [1, 7, 25] {
    point_at_cell(tab, column, 1)
    expect tab.texts(css(".side-view h2")) == ["Column {column}, from the side"]
    expect tab.texts(css(".total")) == ["This column is off the card."]
    expect tab.count(css(".amount, .unfolded, .folded path")) == 0
  }
}

test "a fitted card fills the side view, and an overhang sticks out of its sheet" {
  tab = open_empty()
  tab.click("Fit to building")
  paint(tab, 1, columns: (1, 1), rows: (2, 2))
  expect attributes(tab, ".folded .stretch", "d")
    == ["M25 25L0 25", "M0 25L0 20", "M0 20L5 20", "M5 20L5 15", "M5 15L0 15", "M0 15L0 0"]
  expect attributes(tab, ".unfolded", "viewBox") == ["0 0 12 1"]
  expect attributes(tab, ".sheet-edge", "width") == ["10"]
  expect tab.texts(css(".total")) == ["Unfolded, it needs 60 mm, and the sheet has 50 mm."]
}
