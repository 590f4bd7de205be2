import test_tabs { css, open_tab }
import ./door { Door }
import ./gesture
import ./outline { Outline, Point }
import ./support/helpers { open_phone, text_of }
import ./support/inputs { Input, listen_at }
import ./support/places { at, middle_of }

with test_tabs

test "the nearest spot is found only from close to the rim" {
  edges = Outline.of_door(Door())
  expect gesture.spot_near(edges, Point { x: 300.0, y: 105.0 }) == 9
  expect gesture.spot_near(edges, Point { x: 140.0, y: 300.0 }) is none
}

test "the ear is drawn beside its spot, and what it found is forgotten once the door comes off" {
  tab = open_tab("/")
  listen_at(tab, at(:latch, 2))
  expect (tab.attribute(css("#ear"), "style") else "").contains("246px 60px")
  expect tab.count(css(".leak")) == 3
  tab.click("Take it to the bench")
  tab.click("Try it in the frame")
  expect tab.count(css(".leak, #ear")) == 0
}

test "a leak lights up once the ear has passed it, and goes out when it's shimmed shut" {
  tab = open_tab("/")
  expect tab.count(css(".leak")) == 0
  listen_at(tab, at(:latch, 5))
  listen_at(tab, at(:top, 3))
  expect tab.count(css(".leak")) == 2 and tab.count(css("#leak-10, #leak-11")) == 2
  for _ in 0..2 { tab.click("Add upper shim") }
  expect tab.count(css(".leak")) == 0
}

test "in the smallest windows, a finger can listen at every spot" {
  set_time_limit(300s)
  tab = open_phone(each((320, 550), (568, 320)))
  var gaps = List<Spot>()
  for place in rim.spots {
    Input.finger.drag(tab, [middle_of(place)])
    reading = text_of(tab, "#reading")
    expect reading.starts_with("At your ear")
    if reading.ends_with("mm gap") { gaps.push(place) }
  }

  expect gaps == [7, 8, 9, 10, 11, 22, 23, 34, 35]
}
