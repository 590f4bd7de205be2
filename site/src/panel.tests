import test_tabs { BoundingBox, BrowserTab, css, open_tab }
import ./rim { Edge }
import ./support/helpers { go_to, on_bench, open_phone, text_of }
import ./support/inputs { plane }
import ./support/windows {
  Viewport, any_windows, expect_apart, expect_rim_clear, is_inside, window_box, windows_from,
}

with test_tabs

const tools = ".meter, .advice, .tool > *, .key li, .actions button"

fn expect_tools_whole(tab: BrowserTab, size: Viewport) {
  panel = tab.bounding_box(css("aside"))
  expect is_inside(panel, window_box(size))
  expect_apart(tab.bounding_boxes(css(tools)), panel)
}

test "on a small phone, the tools all show without scrolling" {
  size = each((360, 640), (390, 664))
  tab = open_phone(size)
  expect tab.count(css(".tool button, .actions button")) == 7 and tab.is_visible(css(".key"))
  expect_tools_whole(tab, size)
}

test "on a phone the door and every control are in sight without scrolling" {
  tab = open_tab("/")
  tab.resize(390, 760)
  tab.click("Play in silence")
  for carry in ["Take it to the bench", "Try it in the frame"] {
    for target in [
      css(".wood"),
      "Turn sound on",
      "Jobs",
      "Add upper shim",
      "Add lower shim",
      "Chalk it",
      carry,
    ] {
      box = tab.bounding_box(target)
      expect box.x >= 0.0
        and box.x + box.width <= 390.0
        and box.y >= 0.0
        and box.y + box.height <= 760.0
    }

    expect not tab.bounding_box("Chalk it").overlaps(tab.bounding_box(carry))
    tab.click(carry)
  }
}

test "the strokes and par, the rim and the tools show together, in the frame and on the bench" {
  set_time_limit(120s)
  size = each((360, 640), (667, 375))
  tab = on_bench(size)
  for _ in 0..10 { plane(tab, :top, 1, 3) }
  for carry in ["Try it in the frame", "Take it to the bench"] {
    tab.tap(carry)
    expect text_of(tab, ".tool > #strokes") == "Strokes 10, par 6"
    expect_tools_whole(tab, size)
    expect_rim_clear(tab, size)
  }
}

// The added ones lie around the sizes at which the panel is laid out differently.
fn ordinary_windows(seed: Int) -> List<Viewport> {
  windows_from((360, 640), (667, 375), seed)
    + [(860, 861), (861, 862), (861, 600), (861, 601), (1024, 700)]
}

fn expect_room_in_ordinary_windows(tab: BrowserTab, seed: Int) {
  for size in ordinary_windows(seed) {
    tab.resize(size.0, size.1)
    expect_tools_whole(tab, size)
    wood = tab.bounding_box(css(".wood"))
    expect wood.width / 7.0 >= 16.0 and wood.height / 15.0 >= 16.0
  }
}

test "from an ordinary phone up, the tools show whole, and a spot is 16 pixels long" {
  set_time_limit(120s)
  (address, seed) = each(("4 Alder Close", 1), ("17 Mill Lane", 2))
  tab = open_phone((1280, 800))
  go_to(tab, address)
  expect_room_in_ordinary_windows(tab, seed)
}

// No house needs more off its width than the chapel's six shavings on one side and three on the
// other.
test "so it is with the narrowest door that a house needs, and the longest verdict" {
  set_time_limit(120s)
  tab = open_phone((1280, 800))
  go_to(tab, "The Old Chapel")
  tab.tap("Take it to the bench")
  for (edge, count) in [(Edge.latch, 6), (Edge.hinge, 3)] {
    for _ in 0..count { plane(tab, edge, 1, 15) }
  }

  expect tab.bounding_box(css(".wood")).width < 0.25 * tab.bounding_box(css("#scene")).width
  expect_room_in_ordinary_windows(tab, 3)

  go_to(tab, "4 Alder Close")
  tab.tap("Scrap it")
  tab.tap("Take it to the bench")
  for _ in 0..3 { plane(tab, :top, 1, 7) }
  tab.tap("Try it in the frame")
  expect text_of(tab, "#verdict")
    == "It won't shut. It binds on the latch side, bottom and hinge side."
  expect_room_in_ordinary_windows(tab, 4)
}

test "in any window, the strokes and par show without scrolling, and no tool lies over another" {
  set_time_limit(120s)
  tab = open_phone((1280, 800))
  for size in any_windows(5) {
    tab.resize(size.0, size.1)
    column = BoundingBox { ..tab.bounding_box(css("aside")), height: 1000.0 }
    expect_apart(tab.bounding_boxes(css(tools)), column)
    expect is_inside(tab.bounding_box(css("#strokes")), window_box(size))
  }
}

// A tap fails if it can't scroll to its control, or finds something else on top.
test "in the smallest windows, every tool and dialog can be worked" {
  set_time_limit(120s)
  tab = open_phone(each((320, 550), (568, 320)))
  for change in ["Add", "Remove"] {
    for hinge in ["upper", "lower"] { tab.tap("{change} {hinge} shim") }
  }

  tab.tap("Chalk it")
  tab.tap("Take it to the bench")
  plane(tab, :top, 2, 3)
  tab.tap("Try it in the frame")
  for label in ["How to play", "Close", "Jobs", "Start this job again", "Keep working", "Jobs"] {
    tab.tap(label)
  }

  expect not tab.overflows_horizontally(css("html, aside, dialog"))
  tab.tap("Go to a call-out")
  tab.tap("Scrap it")
  expect text_of(tab, "aside h2").starts_with("Call-out no. ")
}

test "on a small phone, Undo shows with the rim and the tools, and a tap takes a shim out" {
  size = each((360, 640), (667, 375))
  tab = open_phone(size)
  tab.tap("Add upper shim")
  expect is_inside(tab.bounding_box("Undo"), window_box(size))
  expect_tools_whole(tab, size)
  expect_rim_clear(tab, size)
  tab.tap("Undo")
  expect text_of(tab, "output") == "0|0" and tab.is_disabled("Undo")
}
