import test_tabs { BrowserTab, css, open_tab }
import ../helpers {
  attributes, click_cell, cut_out, download, expect_printed, large, medium, open_empty, paint,
  pixels_per_mm, small,
}
import ../svg_helpers { Tag, labels, looks, path_in, tag_in, tags_in, tiles_in }

with test_tabs

const box_cuts = "M0 0h37v50h-37zM3 23v6M6 23v6"
const box_mountains = "M3 27h3"
const box_valleys = "M3 29h3M0 25h3M6 25h31M3 23h3"

// It's three cells wide, two high and four deep.
fn open_box() -> BrowserTab {
  tab = open_empty()
  paint(tab, 4, columns: (1, 3), rows: (1, 2))
  tab.click("Template")
  tab
}

fn lines(tab: BrowserTab, within: Str) -> List<Text> {
  ["cut", "mountain", "valley"].map(name => {
    tab.attribute(css("{within} > .line-{name}"), "d") else ""
  })
}

fn look_of(tab: BrowserTab, selector: Str) -> (Text, Text) {
  path = css(selector)
  (tab.attribute(path, "stroke") else "", tab.attribute(path, "stroke-dasharray") else "")
}

test "the template shows and counts the cuts, both kinds of fold and the panels" {
  tab = open_box()
  expect lines(tab, ".sheet") == [box_cuts, box_mountains, box_valleys]
  expect tab.texts(css(".key ul li")) == ["2 cuts", "1 mountain fold", "4 valley folds", "4 panels"]
  expect attributes(tab, ".sheet .walls", "d") == ["M3 28h3v1h-3zM3 27h3v1h-3z"]
  expect tiles_in(attributes(tab, ".sheet .ledges", "d")).size == 12
}

test "a doorway is cut out on the screen, on paper and in the file, and is counted" {
  tab = open_box()
  cut_out(tab, columns: (2, 2), rows: (1, 1))
  expected: List<Text> = [
    "M0 0h37v50h-37zM3 23v6M4 28v1M5 28v1M6 23v6M4 29h1M4 28h1",
    box_mountains,
    "M3 29h1M5 29h1M0 25h3M6 25h31M3 23h3",
  ]
  expect lines(tab, ".sheet") == expected and lines(tab, ".printout svg") == expected
  expect tab.texts(css(".key ul li"))
    == ["6 cuts", "1 mountain fold", "5 valley folds", "4 panels", "Waste"]
  file = download(tab)
  expect ["cut", "mountain", "valley"].map(id => path_in(file, id)) == expected
}

test "waste has one mark on the screen, on paper and in the file, and it's in each key" {
  tab = open_box()
  cut_out(tab, columns: (2, 2), rows: (1, 1))
  file = download(tab)
  expect path_in(file, "waste") == "M4 28h1v1h-1z"
  for within in [".sheet", ".printout svg"] {
    expect_same(tab, "{within} > .waste", tag_in(file, "waste"), ["d", "fill"])
  }

  expect_same(tab, ".key .waste", tag_in(file, "waste"), ["fill"])
  tags = tags_in(file)
  expect_same(tab, ".printout g .waste", tags[tags.size - 2], ["d", "fill"])
  expect_same(tab, ".printout g text:last-child", tags[tags.size - 1], ["x", "y"])
  tab.set_printing(true)
  expect tab.texts(css(".printout g text")) == labels + ["Waste"]
}

test "the making steps say to lift out the waste, if there is any" {
  tab = open_box()
  expect tab.count(css(".key ol li")) == 4
  cut_out(tab, columns: (2, 2), rows: (1, 1))
  expect tab.texts(css(".key ol li"))[2]
    == "Lift out the gray waste. Nothing else should come loose."
}

test "the screen has the whole sheet, in lines that are thick enough to see" {
  tab = open_box()
  expect tab.attribute(css(".sheet"), "viewBox") == "-1 -1 39 52"
  expect attributes(tab, ".sheet > [class*=line-]", "stroke-width") == ["0.11", "0.11", "0.11"]
}

test "cuts are solid and folds are dashed, on the screen and on paper" {
  tab = open_box()
  for within in [".sheet", ".printout svg"] {
    expect ["cut", "mountain", "valley"].map(name => look_of(tab, "{within} > .line-{name}"))
      == looks
  }
}

test "both keys show each line as it's drawn" {
  tab = open_box()
  expect [1, 2, 3].map(n => look_of(tab, ".key li:nth-child({n}) path")) == looks

  tab.set_printing(true)
  expect [1, 2, 3].map(n => look_of(tab, ".printout g path:nth-of-type({n})")) == looks
  expect tab.texts(css(".printout g text")) == labels
}

test "the download has the same lines, at the chosen size" {
  tab = open_box()
  tab.type("Card size", medium)
  file = download(tab)
  expect file.contains(`width="150mm" height="208mm"`)
  expect ["cut", "mountain", "valley"].map(id => path_in(file, id))
    == [box_cuts, box_mountains, box_valleys]
}

test "a printout is just the template, at its true size" {
  tab = open_box()
  expect not tab.is_visible(css(".printout"))
  tab.set_printing(true)
  expect not tab.is_visible("Print template")
  expect lines(tab, ".printout svg") == [box_cuts, box_mountains, box_valleys]

  box = tab.bounding_box(css(".printout svg"))
  expect box.width.is_near(187.0 * pixels_per_mm, 0.5)
  expect box.height.is_near(258.0 * pixels_per_mm, 0.5)
}

test "the card's printed edge measures what the size picker says" {
  tab = open_box()
  for (choice, width_mm, length_mm) in [
    (small, 111.0, 150.0),
    (medium, 148.0, 200.0),
    (large, 185.0, 250.0),
  ] {
    tab.type("Card size", choice)
    expect_printed(tab, width_mm, length_mm)
  }
}

test "a window is printed on its wall, and is in the download too" {
  tab = open_box()
  tab.click("Window")
  click_cell(tab, 2, 2)
  window = "M4.26 27.2h0.48v0.6h-0.48z"
  expect path_in(download(tab), "ink") == window

  tab.set_printing(true)
  expect tab.attribute(css(".printout .ink"), "d") == window
    and tab.is_visible(css(".printout .ink"))
}

fn expect_same(tab: BrowserTab, selector: Str, tag: Tag, names: [Str]) {
  for name in names { expect tab.attribute(css(selector), name) == tag.get(name) }
}

// So what drawing.tests finds by folding and measuring the file is true of the printout too.
test "the printout is the same picture as the download" {
  tab = open_tab("/")
  tab.type("Card size", small)
  file = download(tab)
  tags = tags_in(file)

  expect_same(tab, ".printout svg", tags[0], ["width", "height", "viewBox"])
  expect_same(tab, ".printout .ink", tag_in(file, "ink"), ["d", "fill"])
  expect_same(tab, ".printout g", tag_in(file, "key"), ["font-size"])
  for name in ["cut", "mountain", "valley"] {
    line = ".printout svg > .line-{name}"
    expect_same(tab, line, tag_in(file, name), ["d"])
    expect_same(tab, line, tags[0], ["fill", "stroke-width"])
  }

  key = tags[tags.size - 6..]
  for n in 1..=3 {
    expect_same(tab, ".printout g path:nth-of-type({n})", key[2 * n - 2], ["d"])
    expect_same(tab, ".printout g text:nth-of-type({n})", key[2 * n - 1], ["x", "y"])
  }
}

test "there's no way to get a template while a cell overhangs" {
  tab = open_box()
  expect tab.is_enabled("Download SVG") and tab.is_enabled("Print template")
  paint(tab, 5, columns: (1, 1), rows: (2, 2))
  expect tab.is_visible("No template yet") and tab.count(css(".line-cut")) == 0
  expect tab.is_disabled("Download SVG") and tab.is_disabled("Print template")

  tab.set_printing(true)
  expect tab.is_visible("There's no template to print, because this card wouldn't fold flat.")
  tab.set_printing(false)
  tab.click(css(".withheld button", text: "Trim them back"))
  expect lines(tab, ".sheet") == [box_cuts, box_mountains, box_valleys]
}

test "an overhang that another tab paints withdraws the template here too" {
  tab = open_box()
  other = open_tab("/")
  paint(other, 5, columns: (1, 1), rows: (2, 2))
  expect tab.is_disabled("Download SVG") and tab.count(css(".line-cut")) == 0
  other.click("Undo")
  expect lines(tab, ".sheet") == [box_cuts, box_mountains, box_valleys]
}

test "a thin strip is shaded on the template, which is still offered" {
  tab = open_empty()
  paint(tab, 6, columns: (1, 1), rows: (1, 1))
  tab.click("Template")
  expect tiles_in(attributes(tab, ".sheet .thin", "d")) == List.filled_by(7, i => (3, 24 + i))
  expect tab.is_enabled("Print template")
}

test "the template is what's printed, even with the help open" {
  tab = open_box()
  tab.click("Help")
  tab.set_printing(true)
  expect tab.is_visible(css(".printout svg")) and not tab.is_visible("Got it")
}
