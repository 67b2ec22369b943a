import test_tabs { css }
import ../helpers { attributes, cut_block, open_empty, paint_block, point_at_cell }

with test_tabs

test "the side view follows the pointer, and measures that column" {
  tab = open_empty()
  paint_block(tab, 3, (0, 0), (1, 1))
  paint_block(tab, 1, (1, 0), (1, 0))

  point_at_cell(tab, 0, 9)
  expect tab.texts(css(".side-view h2")) == ["Column 1, from the side"]
  expect attributes(tab, ".folded .stretch", "d")
    == ["M25 25L3 25", "M3 25L3 23", "M3 23L0 23", "M0 23L0 0"]
  expect attributes(tab, ".unfolded rect:not(.sheet-edge)", "x") == ["0", "22", "24", "27"]
  expect tab.texts(css(".amount")) == ["125 mm upright", "125 mm level"]
  expect tab.texts(css(".total")) == ["Unfolded, it's exactly the sheet's 250 mm."]

  point_at_cell(tab, 1, 9)
  expect tab.texts(css(".amount")) == ["125 mm upright", "135 mm level", "10 mm of underside"]
  expect tab.texts(css(".total")) == ["Unfolded, it needs 270 mm, and the sheet has 250 mm."]
}

test "the side view measures at the chosen size" {
  tab = open_empty()
  tab.type("Card size", "Small, 111 × 75 mm shut")
  expect tab.texts(css(".amount")) == ["75 mm upright", "75 mm level"]
  expect tab.texts(css(".total")) == ["Unfolded, it's exactly the sheet's 150 mm."]
}

test "an opening is a gap from the side, and its waste is part of the sheet's length" {
  tab = open_empty()
  paint_block(tab, 3, (0, 0), (1, 3))
  cut_block(tab, (0, 1), (0, 2))
  expect attributes(tab, ".folded .stretch", "d")
    == ["M25 25L3 25", "M3 25L3 24", "M3 22L3 21", "M3 21L0 21", "M0 21L0 0"]
  expect attributes(tab, ".unfolded .waste", "x") == ["23"]
  expect attributes(tab, ".unfolded .waste", "width") == ["2"]
  expect tab.texts(css(".amount")) == ["115 mm upright", "125 mm level", "10 mm of waste"]
  expect tab.texts(css(".total")) == ["Unfolded, it's exactly the sheet's 250 mm."]

  point_at_cell(tab, 1, 1)
  expect tab.texts(css(".amount")) == ["125 mm upright", "125 mm level"]
}

test "the side view measures a fitted card, and says which columns are off it" {
  tab = open_empty()
  tab.click("Fit to building")
  paint_block(tab, 2, (10, 0), (20, 7))
  for column in [15, 7, 23] {
    point_at_cell(tab, column, 0)
    expect tab.texts(css(".amount")) == ["55 mm upright", "55 mm level"]
    expect tab.texts(css(".total")) == ["Unfolded, it's exactly the sheet's 110 mm."]
  }

  for column in [0, 6, 24] {
    point_at_cell(tab, column, 0)
    expect tab.texts(css(".side-view h2")) == ["Column {column + 1}, from the side"]
    expect tab.texts(css(".total")) == ["This column is off the card."]
    expect tab.count(css(".amount, .unfolded, .folded path")) == 0
  }
}

test "a fitted card fills the side view, and an overhang sticks out of its sheet" {
  tab = open_empty()
  tab.click("Fit to building")
  paint_block(tab, 1, (0, 1), (0, 1))
  expect attributes(tab, ".folded .stretch", "d")
    == ["M25 25L0 25", "M0 25L0 20", "M0 20L5 20", "M5 20L5 15", "M5 15L0 15", "M0 15L0 0"]
  expect attributes(tab, ".unfolded", "viewBox") == ["0 0 12 1"]
  expect attributes(tab, ".sheet-edge", "width") == ["10"]
  expect tab.texts(css(".total")) == ["Unfolded, it needs 60 mm, and the sheet has 50 mm."]
}
