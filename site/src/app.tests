import random
import test_tabs { BrowserTab, css, open_blank_tab, open_tab, wait }
import ./card/measures { Depth, max_depth }
import ./card/painting { Cell, Painting, all_cells }
import ./editing/code { encode }
import ./helpers {
  cells_marked, counts, cut_out, expect_printed, folds_flat, grid, grid_sketch, has_template,
  headings, open_empty, paint,
}

with test_tabs

test "the example in README.md works as shown" {
  tab = open_empty()
  paint(tab, 4, columns: (11, 21), rows: (1, 8))
  cut_out(tab, columns: (15, 17), rows: (1, 4))
  expect headings(tab) == [folds_flat]
  tab.click("Fit to building")
  expect tab.value("Card size") == "large"
  expect tab.texts(css("option"))[2] == "Large, 85 × 60 mm shut"
  tab.click("Template")
  expect counts(tab) == ["6 cuts", "1 mountain fold", "5 valley folds", "4 panels"]
  expect has_template(tab)
  expect_printed(tab, 85.0, 120.0)
}

test "the page fits a phone, with the template or with both warnings" {
  tab = open_tab("/")
  tab.resize(360, 740)
  expect not tab.overflows_horizontally(css("html"))
  tab.click("Template")
  expect not tab.overflows_horizontally(css("html"))

  paint(tab, 8, columns: (2, 2), rows: (1, 10))
  paint(tab, 8, columns: (16, 16), rows: (16, 16))
  expect headings(tab) == ["1 cell overhangs", "1 strip is too thin"]
  expect not tab.overflows_horizontally(css("html"))
}

test "the page fits a phone, with all three mends or with paper that isn't held" {
  tab = open_empty()
  tab.resize(360, 740)
  tab.click("Template")
  paint(tab, 4, columns: (1, 9), rows: (1, 5))
  paint(tab, 0, columns: (4, 6), rows: (1, 3))
  expect tab.count(css(".withheld button")) == 3 and not tab.overflows_horizontally(css("html"))
  expect not tab.overflows_horizontally(css(".stage"))

  paint(tab, 4, columns: (4, 6), rows: (1, 3))
  cut_out(tab, columns: (1, 9), rows: (1, 1))
  expect tab.count(css(".check.unheld")) == 1 and not tab.overflows_horizontally(css("html"))
}

test "Cut out stays beside the inks, however the palette wraps" {
  tab = open_tab("/")
  for width in [360, 520, 1000, 1280] {
    tab.resize(width, 740)
    expect tab.bounding_box("Cut out").y == tab.bounding_box("Window").y
  }
}

// Hardly any random painting folds, so each column is sorted, and then a few cells are repainted.
fn random_painting(seed: u64, daubs: Int) -> Painting {
  var rng = random.new(seed), painting = Painting {}
  for edit column in painting.depths {
    for edit depth in column { depth = Depth(rng.below(max_depth + 1)) }
    column.sort_by(depth => -depth)
  }

  for _ in 0..daubs {
    painting.set_depth(all_cells[rng.below(all_cells.size)], Depth(rng.below(max_depth + 1)))
  }

  painting
}

test "the page marks each overhang, and offers a template just if there's none" {
  set_time_limit(120s)
  tab = open_tab("/")
  for seed, daubs in [0, 1, 40, 0, 1, 3, 500, 0] {
    painting = random_painting(u64(seed), daubs)
    tab.store(:unsent, "painting", "\"{encode(painting)}\"")
    for depth in 1..=max_depth {
      expect cells_marked(tab, "depth-{depth}")
        == places(all_cells.filter(cell => painting.depth(cell) == depth))
    }

    overhangs = all_cells.filter(cell => {
      painting.depths[cell.column][..cell.row].any(lower => lower < painting.depth(cell))
    })

    expect cells_marked(tab, "overhang") == places(overhangs)
    expect tab.is_enabled("Download SVG") == overhangs.is_empty()
    expect tab.is_enabled("Print template") == overhangs.is_empty()
    expect (tab.count(css(".printout svg")) == 1) == overhangs.is_empty()
  }
}

// A Cell counts from 0, and the page from 1.
fn places(cells: [Cell]) -> List<(Int, Int)> {
  cells.map(cell => (cell.column + 1, cell.row + 1)).sorted()
}

test "the page stands up to random use" {
  set_time_limit(120s)
  open_tab("/").run_random_steps(60)
}

fn open_touch_window(width: Int, height: Int) -> BrowserTab {
  tab = open_blank_tab()
  tab.add_touch_screen()
  tab.resize(width, height)
  tab.visit("/")
  tab
}

fn expect_room_to_paint(tab: BrowserTab, width: Int, height: Int) {
  (box, palette) = (tab.bounding_box(grid), tab.bounding_box(css(".paints")))
  expect palette.y >= box.y + box.height and palette.y + palette.height - box.y <= F64(height)
  expect (box.width / 31.0).is_near(box.height / 17.0, 0.01)
  expect box.width <= F64(width - 100) and not tab.overflows_horizontally(css("html"))
}

test "a phone that's held sideways shows the grid and the palette together" {
  tab = open_touch_window(844, 340)
  expect_room_to_paint(tab, 844, 340)

  tab.click("Clear")
  before = tab.bounding_box(grid)
  tab.finger_down(css(".easel"), 50.0, 180.0)
  tab.finger_move(css(".easel"), 50.0, 120.0)
  tab.finger_up()
  wait(1s)
  expect tab.bounding_box(grid).y < before.y and grid_sketch(tab).is_empty()

  tab.finger_down(grid, 0.5, 16.5)
  tab.finger_move(grid, 2.5, 16.5)
  tab.finger_up()
  expect grid_sketch(tab) == ["444"]
}

test "on any phone that's held sideways, there's room to paint and to scroll" {
  set_time_limit(120s)
  tab = open_touch_window(844, 340)
  tab.click("Template")
  for width in [480, 568, 667, 740, 844, 932, 1040] {
    for height in [260, 320, 390, 440] {
      tab.resize(width, height)
      expect_room_to_paint(tab, width, height)

      // The template takes swipes too.
      expect tab.bounding_box(css(".stage")).width <= F64(width - 100)
    }
  }
}

fn expect_full_width(tab: BrowserTab, margin: F64) {
  box = tab.bounding_box(grid)
  expect box.x == margin and box.width == tab.bounding_box(css(".easel")).width
}

test "on a desktop or an upright phone, the grid takes all the width that it can" {
  desktop = open_tab("/", browser: "desktop")
  for (width, height, margin) in [(1280, 720, 32.0), (1280, 400, 32.0), (900, 600, 22.5)] {
    desktop.resize(width, height)
    expect_full_width(desktop, margin)
  }

  expect_full_width(open_touch_window(390, 700), 12.0)
}
