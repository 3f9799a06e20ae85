import test_tabs { BrowserTab, css }
import ../looking { hurry_to_round, open_hall, skip }

with test_tabs

test "with no links the hall falls behind the fully trained one, and one chain catches up" {
  set_time_limit(15m)
  tab = open_hall()
  tab.click("None")
  expect tab.texts(css(".spent")) == ["0 of 10"]
  skip(tab, 32s)
  [untrained, real, trained] = tab.texts(css(".legend b")).filter_map(text => text.to_int())[..]
    else panic("the legend is missing")
  expect untrained >= real > 80 and trained < 5
  expect tab.texts(css(".ledger dd"))[3] != "0"
  tab.click("One chain")
  expect tab.texts(css(".spent")) == ["8 of 10"]
  skip(tab, 64s)
  expect (tab.texts(css(".legend .real b"))[0].to_int() else 99) < 5

  // The newest point of each line is at the right, and the untrained hall's is the higher.
  expect newest_point(tab, "real").1 > 68 and newest_point(tab, "untrained").1 < 20
  expect newest_point(tab, "real").0 == 280
}

test "the chart's scale shows its callers and its rounds, and its lines are drawn to it" {
  set_time_limit(15m)
  tab = open_hall()
  expect tab.texts(css("svg .callers")) == ["0", "35", "70"]
  expect tab.texts(css("svg .round")) == ["Round 1", "10"]

  // No links has left 65 waiting, and the chart is 72 high.
  expect newest_point(tab, "untrained") == (280, 5.1)
  hurry_to_round(tab, 50)
  hurry_to_round(tab, 85)
  expect tab.texts(css("svg .round")) == ["Round 6", "85"]
}

fn newest_point(tab: BrowserTab, line: Str) -> (F64, F64) {
  points = tab.attribute(css("polyline.{line}"), "points") else ""
  (x, y) = (points.cut_last(' ').1 else "").cut(',')
  (x.to_float() else -1, (y else "").to_float() else -1)
}
