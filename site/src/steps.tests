// The steps that page tests share.
import json
import test_tabs { BrowserTab, css, open_blank_tab, wait }
import ./drawing/plane { Spot, middle_of }
import ./rules/field { Point }
import ./rules/history { History }
import ./rules/position { Position }
import ./rules/teams { Child }

// Where motion is reduced, a move is made at once.
pub table Device | width: Int | height: Int | has_touch: Bool | reduces_motion: Bool {
  desktop        | 1280       | 800         | false           | false
  still_desktop  | 1280       | 800         | false           | true
  tablet         | 1280       | 800         | true            | true
  phone          | 360        | 740         | true            | true
}

// `stored` is the text of the tab's saved match. There are few frames, to keep the tests quick.
pub fn open_page(device: Device = :desktop, stored: Str? = none) -> BrowserTab {
  tab = open_blank_tab()
  if device.has_touch { tab.add_touch_screen() }
  tab.resize(device.width, device.height)
  tab.set_reduced_motion(device.reduces_motion)
  tab.set_frame_rate(4)
  tab.store(:tab, "match", stored)
  tab.visit("/")
  tab
}

pub fn open_match(saved: History, device: Device = :desktop) -> BrowserTab {
  open_page(device, stored: json.encode(saved))
}

pub fn start_with_friend(gluing: Str, device: Device = :desktop) -> BrowserTab {
  start(gluing, "A friend", device)
}

pub fn start(gluing: Str, opponent: Str, device: Device = :desktop) -> BrowserTab {
  tab = open_page(device)
  for button in [gluing, opponent, "Kick off"] {
    if device.has_touch { tab.tap(button) } else { tab.click(button) }
  }

  tab
}

pub fn start_cup(gluing: Str, opponent: Str, number: Str) -> BrowserTab {
  tab = open_page()
  for button in [gluing, opponent, "Cup"] { tab.click(button) }
  tab.type("Cup number", number)
  tab.click("Kick off")
  tab
}

// The middle of a square, in the frame's pixels. A square outside 0..11 and 0..7 is in one of the
// copies.
pub fn pixels(tab: BrowserTab, x: Int, y: Int) -> (F64, F64) {
  pixels_of(tab, middle_of(Point { x, y }))
}

fn pixels_of(tab: BrowserTab, spot: Spot) -> (F64, F64) {
  box = tab.bounding_box(css(".plane"))
  size = box.width / 33.0
  (box.x + (spot.x + 11.0) * size, box.y + (spot.y + 7.0) * size)
}

pub fn hover_spot(tab: BrowserTab, spot: Spot) {
  (left, top) = pixels_of(tab, spot)
  tab.point_at(css(".frame"), left, top)
}

pub fn click_spot(tab: BrowserTab, spot: Spot) {
  hover_spot(tab, spot)
  tab.pointer_down()
  tab.pointer_up()
  wait(2s)
}

pub fn tap_spot(tab: BrowserTab, spot: Spot) {
  (left, top) = pixels_of(tab, spot)
  tab.finger_down(css(".frame"), left, top)
  tab.finger_up()
  wait(2s)
}

pub fn hover_square(tab: BrowserTab, x: Int, y: Int) { hover_spot(tab, middle_of(Point { x, y })) }
pub fn click_square(tab: BrowserTab, x: Int, y: Int) { click_spot(tab, middle_of(Point { x, y })) }
pub fn tap_square(tab: BrowserTab, x: Int, y: Int) { tap_spot(tab, middle_of(Point { x, y })) }

pub fn run_to(tab: BrowserTab, child: Str, x: Int, y: Int) {
  tab.click(child)
  click_square(tab, x, y)
}

pub fn choose(tab: BrowserTab, button: Str) {
  tab.click(button)
  wait(2s)
}

pub fn stands_on(tab: BrowserTab, child: Str, x: Int, y: Int) -> Bool {
  transform = tab.attribute(css("#children .{child}"), "transform") else return false
  transform.starts_with("translate({x}.50 {y}.50)")
}

pub fn expect_everyone_at(tab: BrowserTab, position: Position) {
  for child in Child.all {
    expect stands_on(tab, child.name, position.square_of(child).x, position.square_of(child).y)
  }
}

pub fn stage_of_match(tab: BrowserTab) -> Text { tab.texts(css(".kicks small")).join("") }
pub fn heading(tab: BrowserTab) -> Text { tab.texts(css(".status-text h2")).join("") }
pub fn advice(tab: BrowserTab) -> Text { tab.texts(css(".status-text p")).join("") }
pub fn caption(tab: BrowserTab) -> Text { tab.texts(css(".caption p")).join("") }
pub fn scores(tab: BrowserTab) -> List<Text> { tab.texts(css(".score b")) }

pub fn expect_gold_lines(tab: BrowserTab, paths: [Str]) {
  expect tab.count(css(".trail.shot")) == paths.size
  for path in paths {
    expect tab.count(css(".trail.shot .straight[d='{path}']")) == 1
  }
}
