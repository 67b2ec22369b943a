import test_tabs { BrowserTab, css }
import ../helpers { attributes, open_empty, paint_block, tiles_in }
import ../pictures/drawing { labels, looks, path_in }

with test_tabs

const box_cuts = "M0 0h37v50h-37zM3 23v6M6 23v6"
const box_mountains = "M3 27h3"
const box_valleys = "M3 29h3M0 25h3M6 25h31M3 23h3"

// It's three cells wide, two high and four deep.
fn open_box() -> BrowserTab {
  tab = open_empty()
  paint_block(tab, 4, (0, 0), (2, 1))
  tab.click("Template")
  tab
}

fn lines(tab: BrowserTab, within: Str) -> List<Text> {
  ["cut", "mountain", "valley"].map(name => {
    tab.attribute(css("{within} > .line-{name}"), "d") else ""
  })
}

fn look_of(tab: BrowserTab, selector: Str) -> (Text, Text) {
  path = css(selector)
  (tab.attribute(path, "stroke") else "", tab.attribute(path, "stroke-dasharray") else "")
}

test "the template shows and counts the cuts, both kinds of fold and the panels" {
  tab = open_box()
  expect lines(tab, ".sheet") == [box_cuts, box_mountains, box_valleys]
  expect tab.texts(css(".key ul li")) == ["2 cuts", "1 mountain fold", "4 valley folds", "4 panels"]
  expect attributes(tab, ".sheet .walls", "d") == ["M3 28h3v1h-3zM3 27h3v1h-3z"]
  expect tiles_in(attributes(tab, ".sheet .ledges", "d")).size == 12
}

test "cuts are solid and folds are dashed, on the screen and on paper" {
  tab = open_box()
  for within in [".sheet", ".printout svg"] {
    expect ["cut", "mountain", "valley"].map(name => look_of(tab, "{within} > .line-{name}"))
      == looks
  }
}

test "both keys show each line as it's drawn" {
  tab = open_box()
  expect [1, 2, 3].map(n => look_of(tab, ".key li:nth-child({n}) path")) == looks

  tab.set_printing(true)
  expect [1, 2, 3].map(n => look_of(tab, ".printout g path:nth-of-type({n})")) == looks
  expect tab.texts(css(".printout g text")) == labels
}

test "the download has the same lines, at the chosen size" {
  tab = open_box()
  tab.type("Card size", "Medium, 148 × 100 mm shut")
  tab.click("Download SVG")
  file = tab.downloads()[0].text()
  expect file.contains(`width="150mm" height="208mm"`)
  expect ["cut", "mountain", "valley"].map(id => path_in(file, id))
    == [box_cuts, box_mountains, box_valleys]
}

test "a printout is just the template, at its true size" {
  tab = open_box()
  expect not tab.is_visible(css(".printout"))
  tab.set_printing(true)
  expect not tab.is_visible("Print template")
  expect lines(tab, ".printout svg") == [box_cuts, box_mountains, box_valleys]

  (box, pixels_per_mm) = (tab.bounding_box(css(".printout svg")), 96.0 / 25.4)
  expect box.width.is_near(187.0 * pixels_per_mm, 0.5)
  expect box.height.is_near(258.0 * pixels_per_mm, 0.5)
}

test "there's no way to get a template while a cell overhangs" {
  tab = open_box()
  expect tab.is_enabled("Download SVG") and tab.is_enabled("Print template")
  paint_block(tab, 5, (0, 1), (0, 1))
  expect tab.is_visible("No template yet") and tab.count(css(".line-cut")) == 0
  expect tab.is_disabled("Download SVG") and tab.is_disabled("Print template")

  tab.set_printing(true)
  expect tab.is_visible("There's no template to print, because this card wouldn't fold flat.")
  tab.set_printing(false)
  tab.click(css(".withheld button", text: "Trim them back"))
  expect lines(tab, ".sheet") == [box_cuts, box_mountains, box_valleys]
}

test "a thin strip is shaded on the template, which is still offered" {
  tab = open_empty()
  paint_block(tab, 6, (0, 0), (0, 0))
  tab.click("Template")
  expect tiles_in(attributes(tab, ".sheet .thin", "d")) == List.filled_by(7, i => (3, 24 + i))
  expect tab.is_enabled("Print template")
}

test "the template is what's printed, even with the help open" {
  tab = open_box()
  tab.click("Help")
  tab.set_printing(true)
  expect tab.is_visible(css(".printout svg")) and not tab.is_visible("Got it")
}
