// Steps and questions that the page's tests share.
import json
import test_tabs { BrowserTab, css, open_blank_tab, open_tab, wait }
import ./rules/entry { Entry }
import ./rules/game { Game }
import ./rules/helpers { at }
import ./rules/progress { Progress }
import ./rules/tile { Tile }

// A first visit, with its statues gathered. Its gallery is Vestibule 1, which is drawn in
// rules/helpers.tests.
pub fn open_bare_vestibule() -> BrowserTab {
  tab = open_tab("/")
  tab.click("Gather")
  tab
}

// A first visit, after a bell for the statues that it sets out. Muting keeps a test out of
// Chromium, which any sound needs.
pub fn open_muted_rung_vestibule() -> BrowserTab {
  tab = open_tab("/")
  tab.click("Mute")
  tab.click("Ring the bell")
  tab
}

// The link to a room's first gallery.
pub fn open_muted_link(room: Str) -> BrowserTab {
  tab = open_tab("/?room={room}&gallery=1")
  tab.click("Mute")
  tab
}

pub fn open_on_phone(address: Str, width: Int = 390) -> BrowserTab {
  tab = open_blank_tab()
  tab.add_touch_screen()
  tab.resize(width, 800)
  tab.visit(address)
  tab
}

// A browser in which an earlier version of the page left this save.
pub fn open_with_old_save(text: Str?, address: Str = "/", browser: Str = "tab") -> BrowserTab {
  tab = open_blank_tab(browser: browser)
  store_old_save(tab, text)
  tab.visit(address)
  tab
}

pub fn tile_selector(name: Str) -> Text { "#tile-{at(name).x}-{at(name).y}" }

pub fn tap(tab: BrowserTab, names: Str) {
  for name in names.words() { tab.click(css(tile_selector(name))) }
}

// Clicks each control, as in "Mute, then Set off for the door", and waits out any walk after each.
pub fn click_through(tab: BrowserTab, controls: Str) {
  for control in controls.split_text(", then ") {
    tab.click(control)
    wait(4s)
  }
}

pub fn choose(tab: BrowserTab, title: Str) {
  tab.click("Rooms")
  tab.click(css(".door", showing: title))
}

pub fn status(tab: BrowserTab) -> Text { tab.texts(css(".controls [role=status]")).join(" ") }

pub fn tool_in_use(tab: BrowserTab) -> Text {
  tab.texts(css("[role=tab][aria-selected=true]")).join(" ")
}

pub fn hint_words(tab: BrowserTab) -> Text { tab.texts(css(".hinting p")).join(" ") }

pub fn beside_par(tab: BrowserTab) -> Text { tab.texts(css(".placard dd"))[2] }

pub fn take_hint(tab: BrowserTab) {
  tab.click("Hint")
  tab.click("Take the hint")
}

pub fn listed_ghosts(tab: BrowserTab) -> List<Text> { tab.texts(css(".ending ol li")) }

// The names of the tiles on which such a thing is drawn, row by row.
pub fn drawn(tab: BrowserTab, selector: Str) -> Text {
  var names = List<Text>()
  for y in 0..9 {
    for x in 0..11 {
      placed = css("{selector}[transform='translate({x * 100} {y * 100})']")
      if tab.count(placed) > 0 { names.push(Tile { x, y }.name()) }
    }
  }

  names.join(" ")
}

// The names of the tiles through whose centers such a line is drawn, in order.
pub fn drawn_line(tab: BrowserTab, selector: Str) -> Text {
  points = tab.attribute(css(selector), "points") else panic("that isn't a line")
  var names = List<Text>()
  for point in points.words() {
    [some(x), some(y)] =
      point.split(',').list().map(it => it.to_int())[..] else panic("not a point")
    expect x % 100 == 0 and y % 100 == 0
    names.push(Tile { x: x / 100, y: y / 100 }.name())
  }

  names.join(" ")
}

pub fn door(tab: BrowserTab) -> Text { drawn(tab, "g:has(.door-frame)") }

pub fn drawn_path(tab: BrowserTab) -> Text { drawn_line(tab, ".trail") }

// The shortest way out of Vestibule 1, which taps on G6, G1 and D1 draw.
pub const safe_way = "E6 F6 G6 G5 G4 G3 G2 G1 F1 E1 D1"

// An angel as a player knows it. A frozen one is blue, and has its hands drawn over its head. A
// free one isn't, and has its face drawn there.
pub const frozen_figure = ".angel.frozen > circle + .robe"
pub const free_figure = ".angel:not(.frozen) > circle + .folds:last-child"

// Gathers the statues, sets them on just these tiles and rings, for each group as in "A1 B1, C1".
pub fn test_tiles(tab: BrowserTab, groups: Str) {
  tab.click("1. Statues")
  for group in groups.split(',') {
    if not tab.is_disabled("Gather") { tab.click("Gather") }
    tap(tab, group)
    tab.click("Ring the bell")
  }
}

// Marks a tile that has no mark yet.
pub fn mark(tab: BrowserTab, name: Str, gaze: Str) {
  tab.click("2. Ghosts")
  tap(tab, name)
  tab.click("Look {gaze}")
}

// Taps these corners, which the page joins up by a shortest way.
pub fn draw_path(tab: BrowserTab, corners: Str) {
  tab.click("3. Escape")
  tap(tab, corners)
}

// Draws a path, sets off and waits for the ending.
pub fn leave_by(tab: BrowserTab, corners: Str) {
  draw_path(tab, corners)
  tab.click("Set off for the door")
  wait(10s)
}

// Marks Vestibule 1's ghost correctly and draws a path, but doesn't set off.
pub fn plan_vestibule_1(tab: BrowserTab, corners: Str) {
  mark(tab, "F4", "west")
  draw_path(tab, corners)
}

// Three rooms with a win in the first, and a bell rung in each of the others.
pub fn play_three_rooms() -> BrowserTab {
  tab = open_bare_vestibule()
  plan_vestibule_1(tab, "G6 G1 D1")
  click_through(tab, "Mute, then Set off for the door")
  for place in ["orangery", "cloister"] {
    tab.visit("/?room={place}&gallery=1")
    tap(tab, "A1")
    tab.click("Ring the bell")
  }

  tab
}

pub const damage_report = "Some saved progress couldn't be read."

pub fn stored(tab: BrowserTab) -> Map<Text, Text?> {
  Map.of(tab.stored_keys(:local), key => (key, tab.stored(:local, key)))
}

// Gives a tab all that's stored in another browser.
pub fn pass_on(from: BrowserTab, to: BrowserTab, is_heard: Bool = true) {
  for key, text in stored(from) { to.store(:local, key, text, is_heard: is_heard) }
}

// Another tab rings a bell in this gallery of the Vestibule. The sleeper doesn't hear of it, as a
// tab doesn't while it's frozen or waiting behind the Back button.
pub fn ring_elsewhere(sleeper: BrowserTab, seed: Int) -> Game? {
  other = open_tab("/?room=vestibule&gallery={seed}", browser: "other")
  other.click("Mute")
  tap(other, "A2 G2")
  other.click("Ring the bell")
  pass_on(other, sleeper, is_heard: false)
  saved_game(other)
}

// Replaces some text wherever it's stored, as another tab might.
pub fn forge(tab: BrowserTab, honest: Str, forged: Str, is_heard: Bool = true) {
  before = stored(tab)
  for key, text in before {
    tab.store(:local, key, text?.replace(honest, forged), is_heard: is_heard)
  }

  expect stored(tab) != before
}

// A save in one piece, as the page's earlier versions wrote it.
pub fn old_save_of(games: [Game]) -> Text {
  json.encode(Progress().plus(games.flat_map(it => [Entry.played(it), :latest_room(it.room)])))
}

const old_key = "progress"

pub fn store_old_save(tab: BrowserTab, text: Str?) { tab.store(:local, old_key, text) }

pub fn stored_old_save(tab: BrowserTab) -> Text? { tab.stored(:local, old_key) }

pub fn saved_progress(tab: BrowserTab) -> Progress {
  old_save =
    json.try_decode<Progress>(stored_old_save(tab) else "\{}") else panic("the save is sound")
  keys = tab.stored_keys(:local).filter(key => key.starts_with("progress/"))
  old_save.plus(keys.map(key => {
    Entry.read(key, tab.stored(:local, key) else "") else panic("the save is sound")
  }))
}

pub fn saved_game(tab: BrowserTab) -> Game? { saved_progress(tab).latest_game() }
