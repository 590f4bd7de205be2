import test_tabs { BrowserTab, css }
import ./phone { Viewport, open_phone }

with test_tabs

const tools = ".meter, .advice, .tool > *, .key li, .actions button"

fn expect_tools_whole(tab: BrowserTab, size: Viewport) {
  panel = tab.bounding_box(css("aside"))
  expect phone.is_inside(panel, phone.window_box(size))
  phone.expect_apart(tab.bounding_boxes(css(tools)), panel)
}

test "on a small phone, the tools all show without scrolling" {
  size = each((360, 640), (390, 664))
  tab = open_phone(size)
  expect tab.count(css(".tool button, .actions button")) == 7 and tab.is_visible(css(".key"))
  expect_tools_whole(tab, size)
}
