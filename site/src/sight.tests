// In a narrow window the controls and their notices lie over the foot of the page. These check
// that they don't hide the cells that the page is talking about.
import test_tabs { BrowserTab, css, open_tab }
import ./player { buy, open_clover }

with test_tabs

fn expect_in_sight(tab: BrowserTab, selector: Str, window_height: Int) {
  for cell in tab.bounding_boxes(css(selector)) {
    expect cell.y >= 0.0 and cell.y + cell.height <= F64(window_height)
    if tab.count(css(".dock")) > 0 { expect not cell.overlaps(tab.bounding_box(css(".dock"))) }
  }
}

test "on a phone, the warning doesn't cover the cells that it points to" {
  tab = open_clover()
  tab.resize(360, 640)
  buy(tab, [(6, 0), (5, 0), (5, 1)])
  expect_in_sight(tab, ".spotlight", 640)
}

test "in a window that's half a laptop's screen, the arrows don't go under the controls" {
  tab = open_tab("/?puzzle=beacon-1")
  tab.resize(683, 650)
  tab.press("up")
  expect_in_sight(tab, ".cursor", 650)
}
