import test_tabs { BrowserTab, open_tab, wait }
import ./driver { plan_vestibule_1, status }
import ./speaker { Recorder }

with test_tabs, Speaker = Recorder {}

const step: List<F64> = [170.0]
const short_fanfare: List<F64> = [523.25, 659.25]
const full_fanfare: List<F64> = [523.25, 659.25, 783.99, 1046.5]
const discord: List<F64> = [196.0, 207.65, 277.18, 1568.0]

// The pitches that have been played since this was last asked, and in the time to come.
fn listen(time: Duration) -> List<F64> {
  wait(time)
  pitches = Speaker.tones.map(played => played.pitch)
  Speaker.tones.clear()
  pitches
}

test "only footsteps play until the walk is over, and then its outcome plays once" {
  (corners, gaze, tiles, ending) = each(
    ("G6 G1 D1", "west", 11, full_fanfare),
    ("G6 G1 D1", "north", 11, short_fanfare),
    ("E4 D4 D1", "west", 2, discord),
  )

  tab = open_tab("/")
  plan_vestibule_1(tab, corners)
  for control in ["2. Ghosts", "Look {gaze}", "3. Escape"] { tab.click(control) }
  expect listen(1s).is_empty()
  tab.click("Set off for the door")
  for _ in 0..tiles {
    expect listen(290ms) == step and status(tab) == "Hold your breath…"
    wait(10ms)
  }

  expect listen(10ms) == ending and status(tab) != "Hold your breath…"
  expect listen(10s).is_empty()
}

fn start_walk() -> BrowserTab {
  tab = open_tab("/")
  plan_vestibule_1(tab, "G6 G1 D1")
  tab.click("Set off for the door")
  expect listen(1s) == step + step + step + step
  tab
}

test "a walk that's left plays no more, and nor does coming back to its ending" {
  tab = start_walk()
  if each(false, true) {
    tab.reload()
  } else {
    for title in ["The Crypt", "The Vestibule"] { driver.choose(tab, title) }
  }

  expect listen(10s).is_empty() and status(tab) == "A flawless escape"
}

test "a walk sounds the same if its own room is chosen, or a second tab opens" {
  tab = start_walk()
  if each(false, true) { driver.choose(tab, "The Vestibule") } else { _ = open_tab("/") }
  expect listen(2200ms) == List.filled(7, step[0]) and listen(10s) == full_fanfare
}

test "a double click sounds one bell, and a muted page sounds nothing" {
  tab = open_tab("/")
  tab.double_click("Ring the bell")
  expect listen(1s).size == overtones.size
  tab.click("Mute")
  tab.click("Ring the bell")
  driver.mark(tab, "A1", "south")
  driver.leave_by(tab, "D1")
  expect listen(1s).is_empty()
}
