import test_tabs { BrowserTab, css, open_tab, role, wait }
import ../driver { drawn, free_figure, frozen_figure, open_bare_vestibule, status, tap }
import ../rules/helpers { at }

with test_tabs

test "the bell freezes the watched statues, moves the rest, and leaves clues where they stood" {
  tab = open_bare_vestibule()
  tap(tab, "D4 B2 E6 A1 C2")
  expect status(tab) == "The next bell will test 5 new tiles."
  tab.click("Ring the bell")
  expect status(tab) == "Of the statues on the floor, 2 froze and 3 shuffled forward."
  expect drawn(tab, ".pose-frozen") == "B2 D4"
  expect drawn(tab, ".pose-crept") == "C1 E5"
  expect drawn(tab, ".pose-bumped") == "A1"
  expect drawn(tab, ".clue.watched") == "B2 D4"
  expect drawn(tab, ".clue") == "A1 B2 C2 D4 E6"
  expect tab.count(css(".clue.watched .eye")) == 2 and tab.count(css(".clue .footprints")) == 3
  expect tab.is_visible("D4, watched, statue") and tab.is_visible("E6, entrance, unwatched")

  // The statue that crept into the ghost's sight only freezes at the next bell.
  wait(1s)
  tab.click("Ring the bell")
  expect drawn(tab, ".pose-frozen") == "B2 D4 E5"
  expect tab.texts(css(".placard dd")) == ["Exactly 1", "4 ways", "2 / par 4"]
}

test "only a watched statue looks frozen, whatever stands in an unseen one's way" {
  set_time_limit(120s)
  tab = open_bare_vestibule()

  // The wall blocks A1, a pillar blocks F6, and the frozen statue on E5 blocks E6.
  tap(tab, "A1 F6 E5 E6 G3")
  expect drawn(tab, ".statue:has({free_figure})") == "A1 G3 E5 E6 F6"
  tab.click("Ring the bell")
  if each(false, true) { tab.reload() }
  expect drawn(tab, ".statue:has({frozen_figure})") == "E5"
  expect drawn(tab, ".statue:has({free_figure})") == "A1 G2 E6 F6"
  expect status(tab) == "Of the statues on the floor, 1 froze and 4 shuffled forward."
}

// How far a statue's feet are from the top of its tile, in hundredths of a tile.
fn footing(tab: BrowserTab, name: Str) -> F64 {
  square = tab.bounding_box(css(driver.tile_selector(name)))
  statue = ".statue[transform='translate({at(name).x * 100} {at(name).y * 100})']"
  feet = tab.bounding_box(css("{statue} .shadow"))
  (100.0 * (feet.y + feet.height / 2.0 - square.y) / square.height).round()
}

test "a blocked statue ends up ahead of a frozen one, with or without animation" {
  set_time_limit(120s)
  tab = open_bare_vestibule()
  tab.set_reduced_motion(each(false, true))
  tap(tab, "A1 F6 E5 E6 G3")
  tab.click("Ring the bell")
  wait(2s)
  expect ["E5", "G2"].map(name => footing(tab, name)) == [80.0, 80.0]
  expect ["A1", "F6", "E6"].map(name => footing(tab, name)) == [58.0, 58.0, 58.0]
}

test "a bell can't be wasted on no statues, or on tiles that are known" {
  tab = open_bare_vestibule()
  expect tab.is_disabled("Ring the bell")
  tap(tab, "D4")
  tab.click("Ring the bell")
  expect tab.is_disabled("Ring the bell")
  expect status(tab)
    == "Of the statues on the floor, 1 froze and 0 shuffled forward. Put one on an untested tile to ring again."
}

test "statues are set out, fetched, picked up and gathered" {
  tab = open_bare_vestibule()
  tap(tab, "A1 B1 C3 C1 D1 E1 F1")
  expect drawn(tab, ".statue") == "B1 C1 D1 E1 F1"
  tap(tab, "C1")
  expect tab.is_visible(role(:img, "1 statue in hand")) and tab.count(css(".gone")) == 4
  tab.click("Gather")
  expect drawn(tab, ".statue") == "" and tab.is_visible(role(:img, "5 statues in hand"))
}

test "a double click rings once, and the bell is ready again two seconds later" {
  tab = open_tab("/")
  if each(true, false) {
    tab.double_click("Ring the bell")
  } else {
    tab.press("b")
    wait(100ms)
    tab.press("b")
  }

  expect tab.is_visible("1 / par 4") and drawn(tab, ".clue") == "F2 D3 B4"
  wait(2s)
  expect tab.is_visible("1 / par 4")
  tab.click("Ring the bell")
  expect tab.is_visible("2 / par 4") and drawn(tab, ".clue:not(.watched)") == "F1 F2"
}

test "setting out a statue readies the bell at once" {
  tab = open_tab("/")
  tab.click("Ring the bell")
  tap(tab, "A1")
  tab.click("Ring the bell")
  expect tab.is_visible("2 / par 4") and drawn(tab, ".clue:not(.watched)") == "A1 F1 F2"
}

type Press = mouse | finger | shortcut | enter | space

fn press_bell(tab: BrowserTab, way: Press) {
  match way {
    :mouse => tab.click("Ring the bell")
    :finger => tab.tap("Ring the bell")
    :shortcut => tab.press("b")
    :enter | :space => tab.press_in("Ring the bell", way.name)
  }
}

fn bells(tab: BrowserTab) -> Int? { driver.saved_game(tab)?.bells }

// Nobody watches column G, so the statue there creeps onto an untested tile at every bell.
fn open_for_ringing() -> BrowserTab {
  tab = open_tab("/")
  tab.click("Mute")
  tap(tab, "G6")
  tab
}

test "however the bell is pressed, it takes no other press for just half a second" {
  set_time_limit(240s)
  (first, second) = (each(Press.all), each(Press.all))
  tab = open_for_ringing()
  press_bell(tab, first)
  for pause in [0ms, 100ms, 399ms] {
    wait(pause)
    press_bell(tab, second)
    expect bells(tab) == 1
  }

  wait(2ms)
  expect bells(tab) == 1
  press_bell(tab, second)
  press_bell(tab, first)
  wait(2s)
  expect bells(tab) == 2
}

fn hold_bell(tab: BrowserTab, key: Str?, time: Duration) {
  if key is some(name) {
    tab.focus("Ring the bell")
    tab.key_down(name)
    wait(time)
    tab.key_repeat(name)
    tab.key_up(name)
  } else {
    tab.hover("Ring the bell")
    tab.pointer_down()
    wait(time)
    tab.pointer_up()
  }
}

test "a press that's held rings once, and not at all if it began too soon" {
  set_time_limit(120s)
  key: Str? = each(none, "b", "enter", "space")
  tab = open_for_ringing()
  hold_bell(tab, key, 1s)
  expect bells(tab) == 1
  wait(1s)
  tab.press("b")
  wait(400ms)
  hold_bell(tab, key, 200ms)
  expect bells(tab) == 2
  press_bell(tab, each(Press.mouse, Press.enter))
  expect bells(tab) == 3
}

// After the first bell there are statues on F1, D3, B4 and G5, and C3 is a pillar.
test "only setting out or moving a statue readies the bell early" {
  set_time_limit(240s)
  (tool, steps, is_ready) = each(
    ("1", "A1", true),
    ("1", "A1 A1", true),
    ("1", "B4 B4", true),
    ("1", "B4>A4", true),
    ("1", "B4>A4 A4>B4", true),
    ("1", "B4", false),
    ("1", "C3", false),
    ("1", "D3>C3", false),
    ("2", "A1 A1>B1", false),
    ("3", "F6", false),
  )

  tab = open_for_ringing()
  tab.press("b")
  tab.press(tool)
  for step in steps.words() {
    match step.cut('>') {
      (from, some(to)) => tab.drag(css(driver.tile_selector(from)), css(driver.tile_selector(to)))
      (name, none) => tap(tab, name)
    }
  }

  // A press that's too soon doesn't even bring up the bell's tool.
  tab.press("b")
  expect bells(tab) == (if is_ready { 2 } else { 1 })
  expect driver.tool_in_use(tab).starts_with(tool)
}

// A test's step finishes any animation, so this reads the class that turns them off.
test "statues that Undo brings back stand as they did, and don't move again until the next bell" {
  set_time_limit(120s)
  tab = open_bare_vestibule()
  tap(tab, "A1 E5 G3")
  for control in ["Ring the bell", "Gather", "Undo"] { tab.click(control) }
  expect ["A1", "E5", "G2"].map(name => footing(tab, name)) == [58.0, 80.0, 80.0]
  expect drawn(tab, ".put-back") == "A1 G2 E5"
  tap(tab, "B1")
  expect drawn(tab, ".put-back") == "A1 G2 E5"
  tab.click("Ring the bell")
  expect drawn(tab, ".put-back") == ""
}
