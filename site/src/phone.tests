// Steps for the tests of what fits in a window. They go by where things are drawn, in the window's
// pixels, as a player has to.
import test_tabs { BrowserTab, css, open_blank_tab }

// The width and the height of a window.
pub type Viewport = (Int, Int)

pub fn open_phone(size: Viewport) -> BrowserTab {
  tab = open_blank_tab()
  tab.add_touch_screen()
  tab.resize(size.0, size.1)
  tab.visit("/")
  tab.tap("Play in silence")
  tab
}

pub fn go_to(tab: BrowserTab, address: Str) {
  tab.tap("Jobs")
  tab.tap("Go to {address}")
}

// A point of the door, as shares of its width and its height.
fn on_door(tab: BrowserTab, share: (F64, F64)) -> (F64, F64) {
  wood = tab.bounding_box(css(".wood"))
  (wood.x + share.0 * wood.width, wood.y + share.1 * wood.height)
}

// This fails if anything but the scene is under the finger.
pub fn touch_door(tab: BrowserTab, share: (F64, F64)) {
  (x, y) = on_door(tab, share)
  scene = tab.bounding_box(css("#scene"))
  scale = 1000.0 / scene.width
  tab.finger_down(css("#scene"), (x - scene.x) * scale, (y - scene.y) * scale)
}

pub fn slide_to(tab: BrowserTab, share: (F64, F64)) {
  (x, y) = on_door(tab, share)
  tab.finger_move(css("main"), x, y)
}

pub fn swipe(tab: BrowserTab, from: (F64, F64), to: (F64, F64)) {
  touch_door(tab, from)
  slide_to(tab, to)
  tab.finger_up()
}
