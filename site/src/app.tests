import test_tabs { css, open_tab }
import ./helpers { paint_block }

with test_tabs

test "the page fits a phone, with the template or with both warnings" {
  tab = open_tab("/")
  tab.resize(360, 740)
  expect not tab.overflows_horizontally(css("html"))
  tab.click("Template")
  expect not tab.overflows_horizontally(css("html"))

  paint_block(tab, 8, (1, 0), (1, 9))
  paint_block(tab, 8, (15, 15), (15, 15))
  expect tab.texts(css(".check h2")) == ["1 cell overhangs", "1 strip is too thin"]
  expect not tab.overflows_horizontally(css("html"))
}

test "the page stands up to random use" {
  set_time_limit(120s)
  open_tab("/").run_random_steps(60)
}
