// That the picture shows the door as the rules have it. A millimeter is drawn as 4 units.
import json
import test_tabs { BrowserTab, css, open_tab }
import ../progress { Progress }
import ../rim { Stretch }
import ../support/doors
import ../support/helpers { door_shape, saved_moves, text_of }
import ../support/inputs { listen_at, plane }
import ../support/places { at }

with test_tabs

fn drawn(tab: BrowserTab, selector: Str, attribute: Str) -> Text {
  tab.attribute(css(selector), attribute) else panic("{selector} has no {attribute}")
}

// The first door binds by 4 mm, by 3 with two upper shims, and by 1 before its last stroke. It
// stands open by 2 mm more than that.
test "a door that's ajar shows a crack all around it, which narrows as it comes closer to shutting" {
  tab = open_tab("/")
  expect drawn(tab, ".crack", "stroke-width") == "18"
  for _ in 0..2 { tab.click("Add upper shim") }
  expect drawn(tab, ".crack", "stroke-width") == "15"
  expect drawn(tab, ".crack", "d") == door_shape(tab)

  for _ in 0..2 { tab.click("Remove upper shim") }
  doors.fit(tab, doors.alder_one_stroke_short)
  expect drawn(tab, ".crack", "stroke-width") == "9" and tab.count(css(".door.is-shut")) == 0
  tab.click("Take it to the bench")
  expect tab.count(css(".crack")) == 0
}

fn corners_of(path: Str) -> List<(F64, F64)> {
  numbers = path.words().list().filter_map(word => word.to_float())
  List.filled_by(numbers.size / 2, i => (numbers[2 * i], numbers[2 * i + 1]))
}

// How many points of the door are drawn outside the frame. Each edge's points follow its corner.
fn points_outside_frame(tab: BrowserTab) -> Int {
  (wood, jamb) = (corners_of(door_shape(tab)), corners_of(drawn(tab, ".jamb", "d")))
  expect wood.size == 48 and jamb.size == 48
  List
    .filled_by(48, i => match i {
      1..=7 => wood[i].1 < jamb[i].1
      9..=23 => wood[i].0 > jamb[i].0
      25..=31 => wood[i].1 > jamb[i].1
      33..=47 => wood[i].0 < jamb[i].0
      else => false
    })
    .count(is_outside => is_outside)
}

test "the door is drawn inside its frame once it shuts, and not before" {
  tab = open_tab("/")
  doors.fit(tab, doors.alder_one_stroke_short)
  expect points_outside_frame(tab) == 4
  tab.click("Take it to the bench")
  plane(tab, :bottom, 1, 4)
  tab.click("Try it in the frame")
  expect points_outside_frame(tab) == 0 and tab.count(css(".door.is-shut")) == 1
}

// 2 Harbor View is fitted, and then its hinge side is planed to the limit.
fn gouged_at_harbor() -> Progress {
  var saved = Progress()
  saved.begin(:house(:harbor))
  expect saved.make(:shim(:upper, 4)) and saved.make(:shim(:lower, 1)) and saved.make(:take_down)
  work = saved.work()
  for spot in rim.spots {
    for _ in 0..work.door.excess(work.frame, spot) {
      expect saved.make(:plane(Stretch { first: spot, last: spot }))
    }
  }

  for _ in 0..12 { expect saved.make(:plane(Stretch { first: 29, last: 43 })) }
  expect saved.make(:hang)
  saved
}

test "every spot of a gouged door can still be listened to and felted" {
  set_time_limit(120s)
  tab = open_tab("/")
  tab.store(:unsent, "progress", json.encode(gouged_at_harbor()))
  expect text_of(tab, "#verdict") == "It shuts, but music still gets out."
  expect text_of(tab, "#quietness") == "11"
  edges = layout.door_outline(gouged_at_harbor().work())
  for spot in rim.spots {
    at = layout.doorway.plus(edges.point(spot))
    tab.point_at(css("#scene"), at.x, at.y)
    if spot == 0 { expect text_of(tab, "#reading") == "At your ear: 2 mm gap" }
    for _ in 0..2 {
      tab.pointer_down()
      tab.pointer_up()
    }

    moves = saved_moves(tab)
    expect moves[moves.size - 2..] == [:lay_felt(spot), :peel_felt(spot)]
  }
}

// The frame is 2.3 mm out at spot 8, and the door's latch side is 280 across.
test "a leak is drawn from the door's edge to the frame" {
  tab = open_tab("/")
  listen_at(tab, at(:latch, 2))
  across = corners_of(drawn(tab, "#leak-8 .slit", "d")).map(point => point.0)
  expect across == [280.0, 280.0, 280.0, 288.6, 289.2, 290.2]
}
