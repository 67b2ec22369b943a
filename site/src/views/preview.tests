import test_tabs { BrowserTab, css, open_blank_tab, open_tab, wait }
import ../helpers { attributes, click_cell, cut_out, open_empty, paint, small }
import ../svg_helpers { numbers_in, tiles_in }

with test_tabs

fn angle(tab: BrowserTab) -> Text { tab.texts(css(".angle")).join("") }

// Where the face that's painted in this turn, counting from 0, puts a point of the flat sheet.
fn drawn_at(tab: BrowserTab, face: Int, x: F64, y: F64) -> (F64, F64) {
  m = numbers_in(attributes(tab, ".picture > g", "transform")[face])
  (m[0] * x + m[2] * y + m[4], m[1] * x + m[3] * y + m[5])
}

fn is_near(a: (F64, F64), b: (F64, F64)) -> Bool { (a.0 - b.0).hypot(a.1 - b.1) < 0.02 }

test "the card opens by itself, and its button can turn it back in mid-swing" {
  tab = open_tab("/")
  tab.set_frame_rate(10)
  wait(2s)
  expect angle(tab) == "90°"
  tab.click("Close it")
  wait(700ms)
  expect angle(tab) != "90°" and angle(tab) != "0°"
  tab.click("Open it")
  wait(2s)
  expect angle(tab) == "90°"
  tab.click("Close it")
  wait(2s)
  expect angle(tab) == "0°" and tab.count(css(".picture.outside")) == 1
}

test "the slider takes over from a swing" {
  tab = open_tab("/")
  tab.type("Opening angle", "135")
  wait(2s)
  expect angle(tab) == "135°" and tab.is_visible("Close it")
}

test "someone who asks for less motion gets none" {
  tab = open_blank_tab()
  tab.set_reduced_motion(true)
  tab.visit("/")
  expect angle(tab) == "90°"
}

test "a box stays hinged to the card as it opens and is turned" {
  tab = open_empty()
  paint(tab, 1, columns: (1, 2), rows: (1, 2))
  for opening in ["40", "90", "180"] {
    tab.type("Opening angle", opening)
    before = drawn_at(tab, 0, 0.0, 50.0)
    tab.press_in(css(".picture"), "left")
    expect not is_near(drawn_at(tab, 0, 0.0, 50.0), before)

    (floor, back, roof, wall) = (0, 1, 2, 3)
    expect is_near(drawn_at(tab, floor, 0.0, 25.0), drawn_at(tab, back, 0.0, 25.0))
    expect is_near(drawn_at(tab, floor, 3.0, 26.0), drawn_at(tab, wall, 3.0, 26.0))
    expect is_near(drawn_at(tab, wall, 5.0, 24.0), drawn_at(tab, roof, 5.0, 24.0))
    expect is_near(drawn_at(tab, roof, 3.0, 23.0), drawn_at(tab, back, 3.0, 23.0))
  }

  expect tiles_in([tab.attribute(css(".picture > g:last-child .paper"), "d") else ""])
    == [(3, 24), (3, 25), (4, 24), (4, 25)]
}

test "an overhang is red on the card, which says that it has been propped up" {
  tab = open_empty()
  paint(tab, 2, columns: (1, 2), rows: (2, 2))
  expect tiles_in([tab.attribute(css(".picture .overhang"), "d") else ""]) == [(3, 25), (4, 25)]
  expect tab.is_visible("Shown with its overhangs propped up")
  tab.click("Prop them up")
  expect tab.count(css(".picture .overhang")) == 0 and tab.is_visible("Drag to look around")
}

test "dragging turns the card, and stops when it's let go" {
  tab = open_empty()
  tab.type("Opening angle", "90")
  (before, _) = drawn_at(tab, 0, 18.5, 50.0)
  tab.point_at(css(".picture"), 20.0, 20.0)
  tab.pointer_down()
  tab.point_at(css(".picture"), 30.0, 20.0)
  tab.pointer_up()
  after = drawn_at(tab, 0, 18.5, 50.0)
  expect after.0 > before + 3.0
  tab.point_at(css(".picture"), 10.0, 10.0)
  expect is_near(drawn_at(tab, 0, 18.5, 50.0), after)
}

test "the arrow keys turn the card without scrolling the page" {
  tab = open_tab("/")
  tab.resize(1280, 500)
  tab.focus(css(".picture"))
  top = tab.bounding_box(css("h1")).y
  tab.press("down")
  wait(500ms)
  expect tab.bounding_box(css("h1")).y == top
}

test "ink, shadows and a thin strip are drawn on the paper that they belong to" {
  tab = open_empty()
  paint(tab, 1, columns: (1, 1), rows: (1, 2))
  tab.click("Window")
  click_cell(tab, 1, 2)
  tab.type("Card size", small)
  tab.type("Opening angle", "90")
  window = "M3.26 24.2h0.48v0.6h-0.48z"
  expect attributes(tab, ".picture .upright .ink", "d") == [window]
  expect attributes(tab, ".picture .back .shadow", "d") == ["M4 24h1v1h-1zM4 23l1 1h-1z"]
  expect tiles_in(attributes(tab, ".picture .upright .thin", "d")) == [(3, 24), (3, 25)]
  expect tiles_in(attributes(tab, ".picture .level .thin", "d")) == [(3, 23)]

  tab.click("Template")
  expect attributes(tab, ".sheet .ink", "d") == [window]
}

test "a card that's nearly shut hides the building behind its back" {
  tab = open_empty()
  paint(tab, 2, columns: (1, 2), rows: (1, 2))
  tab.type("Opening angle", "90")
  expect tab.count(css(".picture > .back:last-child")) == 0
  tab.type("Opening angle", "5")
  expect tab.count(css(".picture > .back:last-child")) == 1
}

// The turns in which the faces are painted whose paper is drawn over this point of the picture.
fn faces_over(tab: BrowserTab, point: (F64, F64)) -> List<Int> {
  var faces = List<Int>()
  for face, transform in attributes(tab, ".picture > g", "transform") {
    [a, b, c, d, e, f] = numbers_in(transform) else panic("a face has no matrix")
    (x, y, scale) = (point.0 - e, point.1 - f, a * d - b * c)
    tile = (
      ((d * x - c * y) / scale).floor().to_int_clamped(),
      ((a * y - b * x) / scale).floor().to_int_clamped(),
    )
    if tiles_in(attributes(tab, ".picture > g:nth-child({face + 1}) > .paper", "d")).has(tile) {
      faces.push(face)
    }
  }

  faces
}

test "what's behind a doorway shows through it, however far the card is open" {
  tab = open_empty()
  paint(tab, 1, columns: (1, 3), rows: (1, 3))
  for opening in ["10", "60", "90", "180"] {
    tab.type("Opening angle", opening)
    wall = if opening == "10" { 1 } else { 3 }
    middle = drawn_at(tab, wall, 4.5, 25.5)
    before = faces_over(tab, middle)
    expect before.has(wall)

    cut_out(tab, columns: (2, 2), rows: (1, 1))
    expect faces_over(tab, middle) == before.filter(face => face != wall)
    tab.click("Undo")
  }
}

test "paper that isn't held is violet on the card, which says so" {
  tab = open_empty()
  paint(tab, 1, columns: (1, 1), rows: (1, 2))
  cut_out(tab, columns: (1, 1), rows: (1, 1))
  warning = "Shown with paper that isn't held, and would flap or fall out"
  expect tab.texts(css(".note")) == [warning]
  expect tiles_in(attributes(tab, ".picture .upright .unheld", "d")) == [(3, 24)]
  expect tiles_in(attributes(tab, ".picture .level .unheld", "d")) == [(3, 23)]

  // The marks wait for an overhang to be mended, but the picture still has that paper in it.
  paint(tab, 1, columns: (10, 10), rows: (2, 2))
  expect tab.texts(css(".note")) == ["Shown with its overhangs propped up", warning]
  expect tab.count(css(".picture .unheld")) == 0
}

test "a fitted card is hinged like the whole sheet, and fills the picture" {
  tab = open_empty()
  tab.click("Fit to building")
  paint(tab, 1, columns: (21, 22), rows: (1, 2))
  tab.type("Opening angle", "90")
  expect tiles_in(
    [1, 2, 3, 4].flat_map(n => attributes(tab, ".picture > g:nth-child({n}) > .paper", "d"))
  ) == List.filled_by(80, i => (i / 10, i % 10))

  (floor, back, roof, wall) = (0, 1, 2, 3)
  expect is_near(drawn_at(tab, floor, 0.0, 5.0), drawn_at(tab, back, 0.0, 5.0))
  expect is_near(drawn_at(tab, floor, 3.0, 6.0), drawn_at(tab, wall, 3.0, 6.0))
  expect is_near(drawn_at(tab, wall, 5.0, 4.0), drawn_at(tab, roof, 5.0, 4.0))
  expect is_near(drawn_at(tab, roof, 3.0, 3.0), drawn_at(tab, back, 3.0, 3.0))
  expect attributes(tab, ".picture .back .shadow", "d") == ["M5 4h1v1h-1zM5 3l1 1h-1z"]

  // The picture is 46 high, with a border of 2.
  expect drawn_at(tab, back, 0.0, 0.0).1.is_near(2.0, 0.02)
  expect drawn_at(tab, floor, 8.0, 10.0).1.is_near(44.0, 0.02)
}
