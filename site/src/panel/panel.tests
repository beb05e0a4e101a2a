import test_tabs { BoundingBox, BrowserTab, css }
import ../driver
import ../rules/room { Room }

with test_tabs

fn are_apart(a: BoundingBox, b: BoundingBox) -> Bool {
  a.x + a.width <= b.x or b.x + b.width <= a.x or a.y + a.height <= b.y or b.y + b.height <= a.y
}

// The page hasn't scrolled if the header is at the top.
fn expect_on_first_screen(tab: BrowserTab, width: F64, boxes: [BoundingBox]) {
  expect tab.bounding_box(css("header")).y == 0.0
  for i, box in boxes {
    expect box.x >= 0.0 and box.x + box.width <= width
    expect box.y >= 0.0 and box.y + box.height <= 800.0
    for other in boxes[..i] { expect are_apart(box, other) }
  }
}

test "a phone's first screen has the board, Undo, Hint, the tool's main control and any hint" {
  set_time_limit(480s)
  (room, width) = (each(Room.all), each(390, 320))
  tab = driver.open_on_phone("/?room={room.name}&gallery=1", width: width)
  (undo, hint) = (tab.bounding_box("Undo"), tab.bounding_box("Hint"))
  expect [undo, hint].all(box => box.width >= 44.0 and box.height >= 44.0)
  for has_hint in [false, true] {
    if has_hint { driver.take_hint(tab) }
    for key in ["1", "2", "3"] {
      tab.press(key)
      var boxes = tab.bounding_boxes(css(".board, [role=tab], .aids button"))
      boxes.push(tab.bounding_box(css(".controls .large, .compass")))
      if has_hint { boxes.push(tab.bounding_box(css(".hinting p"))) }
      expect_on_first_screen(tab, F64(width), boxes)
      expect not tab.overflows_horizontally(css("[role=tablist]"))
    }
  }
}

// A finger that presses Undo again mustn't find another button there.
test "Undo stays where it is, whichever tool it brings up" {
  set_time_limit(120s)
  tab = driver.open_muted_rung_vestibule()
  driver.test_tiles(tab, "A4")
  driver.plan_vestibule_1(tab, "G6 G1 D1")
  driver.take_hint(tab)
  (width, height) = each((390, 800), (1280, 800))
  tab.resize(width, height)
  place = tab.bounding_box("Undo")
  while not tab.is_disabled("Undo") {
    tab.click("Undo")
    expect tab.bounding_box("Undo") == place
  }
}
