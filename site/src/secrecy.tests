// The ghosts stay secret until the walk is over, apart from what the clues tell. These tests make
// the same moves in two worlds that differ only in their ghosts, and compare what the two pages
// show, say and play.
import test_tabs { BrowserTab, css, wait }
import ./driver { status, tile_selector }
import ./rules/game { Game }
import ./rules/helpers { ghost_at }
import ./speaker { Recorder, Speaker }

with test_tabs, Speaker = Recorder {}

// A test can't list an element's attributes, so it asks for these. They're those that say how a
// thing looks or sounds, including some that the page doesn't use yet.
const attributes = """
  class id role title hidden disabled open tabindex autofocus inert type href value
  aria-label aria-description aria-hidden aria-pressed aria-selected aria-current aria-invalid
  aria-disabled aria-controls aria-labelledby aria-describedby viewBox transform points d x y width
  height r rx ry cx cy x1 y1 x2 y2 fill stroke opacity fill-opacity stroke-opacity stroke-width
  stroke-dasharray filter visibility offset stop-color stop-opacity
  """

// The marks and the path that these tests end up with are right in one world, and wrong in the
// other.
data Worlds { right: BrowserTab, wrong: BrowserTab }

fn open_world(visit: Game, browser: Str) -> BrowserTab {
  tab = driver.open_with_old_save(driver.old_save_of([visit]), browser: browser)
  expect driver.saved_game(tab) == visit
  tab
}

// This gallery's own ghosts are on E5 and F3, and both look west.
fn open_worlds() -> Worlds {
  visit = Game(:orangery, 1)
  twin = game.with_other_ghosts(visit, [ghost_at("H4", :east), ghost_at("B2", :north)])
  Worlds { right: open_world(visit, "right"), wrong: open_world(twin, "wrong") }
}

// This is quick enough to follow every step. The screen includes each tile's spoken label.
fn Worlds.expect_same_words(self) {
  expect @right.screen() == @wrong.screen() and @right.title() == @wrong.title()
  expect @right.address() == @wrong.address()
  expect @right.count(css("*")) == @wrong.count(css("*"))
}

// Compares all the elements inside `parent`, by whichever of these attributes any of them has.
fn Worlds.expect_same_inside(self, parent: Str, names: [Str]) {
  children = @right.count(css("{parent} > *"))
  expect (parent, children) == (parent, @wrong.count(css("{parent} > *")))
  if children == 0 { return }

  used = names.filter(name => [@right, @wrong].any(tab => tab.count(css("{parent} [{name}]")) > 0))
  if used.is_empty() { return }
  for position in 1..=children {
    child = "{parent} > :nth-child({position})"
    for name in used {
      expect (child, name, @right.attribute(css(child), name))
        == (child, name, @wrong.attribute(css(child), name))
    }

    @expect_same_inside(child, used)
  }
}

fn Worlds.expect_same_page(self) { @expect_same_inside("body", attributes.words().list()) }

fn Worlds.click(self, target: Str) {
  Speaker.tones.clear()
  @right.click(target)
  right_tones = copy Speaker.tones
  Speaker.tones.clear()
  @wrong.click(target)
  expect Speaker.tones == right_tones
  @expect_same_words()
}

// The worlds share one speaker, on which each plays its step in turn.
fn Worlds.wait_for_step(self) {
  Speaker.tones.clear()
  wait(310ms)
  tones = copy Speaker.tones
  expect not tones.is_empty() and tones[..tones.size / 2] == tones[tones.size / 2..]
  @expect_same_words()
}

fn Worlds.tap(self, names: Str) {
  for name in names.words() { @click(css(tile_selector(name))) }
}

// The worlds agree about these three tiles, but not about I5, to which the last statue creeps.
fn Worlds.gather_clues(self) {
  @tap("A1 F1 I6")
  @click("Ring the bell")
}

fn Worlds.mark_ghosts(self) {
  @click("2. Ghosts")
  @tap("E5 E5 F3 F3")
}

// In the wrong world, the first watched tile of this path is I5.
fn Worlds.plan_escape(self) {
  @gather_clues()
  @mark_ghosts()
  @click("3. Escape")
  @tap("I7 I1 E1")
}

test "a statue tells nothing about a tile where it hasn't heard the bell" {
  set_time_limit(240s)
  worlds = open_worlds()
  worlds.gather_clues()
  worlds.tap("E5 H4")
  worlds.expect_same_page()
  expect status(worlds.wrong) == "The next bell will test 3 new tiles."
}

test "wrong marks that fit every clue look just like right ones" {
  set_time_limit(240s)
  worlds = open_worlds()
  worlds.gather_clues()
  worlds.mark_ghosts()
  worlds.expect_same_page()
  expect status(worlds.wrong) == "2 of 2 marked. Your marks fit, but so would others."
}

test "a watched path looks just like a safe one" {
  set_time_limit(240s)
  worlds = open_worlds()
  worlds.plan_escape()
  worlds.expect_same_page()
  expect status(worlds.wrong)
    == "If your marks are right, nobody will see a thing. If not, 12 tiles of this path may be watched."
}

test "hints tell nothing, whether they're about tiles or marks" {
  set_time_limit(240s)
  worlds = open_worlds()
  worlds.gather_clues()
  worlds.mark_ghosts()
  for control in ["Hint", "Take the hint"] { worlds.click(control) }
  worlds.expect_same_page()
  expect driver.hint_words(worlds.wrong).starts_with("In doubt")
  for control in ["Look north", "Hint"] { worlds.click(control) }
  expect driver.hint_words(worlds.wrong) == "Your mark on F3, looking north, is wrong."
}

test "the other controls tell nothing, and nor do marks that have no clues or don't fit them" {
  set_time_limit(240s)
  worlds = open_worlds()
  worlds.mark_ghosts()
  worlds.click("1. Statues")
  worlds.gather_clues()
  for control in ["Gather", "2. Ghosts", "Erase the mark", "Look north", "3. Escape"] {
    worlds.click(control)
  }

  worlds.tap("I7 I1 E1")
  for control in ["Clear the path", "New gallery", "Keep it", "Rooms", "Close", "Share", "Help"] {
    worlds.click(control)
  }

  worlds.expect_same_page()
  for tab in [worlds.right, worlds.wrong] {
    expect (tab.copied() else "").ends_with("/?room=orangery&gallery=1")
  }
}

test "Undo tells nothing, even as it goes back past a bell" {
  set_time_limit(240s)
  worlds = open_worlds()
  worlds.plan_escape()
  for _ in 0..8 { worlds.click("Undo") }
  worlds.expect_same_page()
  expect driver.drawn(worlds.wrong, ".pose-waiting") == "A1 F1 I6"
}

test "a walk tells nothing until it's over, even on the tile where the statue is caught" {
  set_time_limit(240s)
  worlds = open_worlds()
  worlds.plan_escape()
  worlds.click("Set off for the door")
  for _ in 0..7 { worlds.wait_for_step() }
  worlds.click("Rooms")
  worlds.expect_same_page()
  worlds.click("Close")

  wait(310ms)
  expect worlds.wrong.is_visible("Your statue froze on I5.")
  wait(3s)
  expect status(worlds.right) == "A flawless escape"
}

// Reading a style takes Chromium, so the other tests leave that attribute to this one.
test "no inline style tells anything" {
  set_time_limit(240s)
  worlds = open_worlds()
  worlds.plan_escape()
  for control in ["1. Statues", "2. Ghosts", "3. Escape", "Set off for the door"] {
    worlds.click(control)
    wait(2200ms)
    worlds.expect_same_inside("body", ["style"])
  }

  expect status(worlds.wrong) == "Hold your breath…"
}
