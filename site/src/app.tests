import test_tabs { css, open_tab, wait }
import ./looking { look, open_hall, shows_link }

with test_tabs

test "without a GPU, the page says what it needs" {
  tab = open_tab("/")
  wait(100ms)
  expect tab.is_visible("This page needs a browser that has WebGPU.")
}

test "the hall carries on where it was when its GPU is lost" {
  set_time_limit(15m)
  tab = open_hall()
  tab.click("Pairs")
  tab.lose_gpu(missing_for: 1s)
  wait(5s)
  look(tab)
  expect shows_link(tab, 1, 0) and tab.texts(css(".spent")) == ["8 of 10"]
}
