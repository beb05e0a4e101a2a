// Steps and questions that the page's tests share.
import json
import test_tabs { BrowserTab, css, open_tab, wait }
import ./rules/entry { Entry }
import ./rules/game { Game }
import ./rules/helpers { at }
import ./rules/progress { Progress }
import ./rules/tile { Tile }

// Opens the gallery that's drawn above `vestibule` in rules/helpers.tests, with a bare floor.
pub fn open_vestibule() -> BrowserTab {
  tab = open_tab("/")
  tab.click("Gather")
  tab
}

pub fn tile_selector(name: Str) -> Text { "#tile-{at(name).x}-{at(name).y}" }

pub fn tap(tab: BrowserTab, names: Str) {
  for name in names.words() { tab.click(css(tile_selector(name))) }
}

pub fn choose(tab: BrowserTab, title: Str) {
  tab.click("Rooms")
  tab.click(css(".door", showing: title))
}

pub fn status(tab: BrowserTab) -> Text { tab.texts(css(".controls [role=status]")).join(" ") }

pub fn tool_in_use(tab: BrowserTab) -> Text {
  tab.texts(css("[role=tab][aria-selected=true]")).join(" ")
}

pub fn hint_words(tab: BrowserTab) -> Text { tab.texts(css(".hinting p")).join(" ") }

pub fn beside_par(tab: BrowserTab) -> Text { tab.texts(css(".placard dd"))[2] }

pub fn take_hint(tab: BrowserTab) {
  tab.click("Hint")
  tab.click("Take the hint")
}

pub fn listed_ghosts(tab: BrowserTab) -> List<Text> { tab.texts(css(".ending ol li")) }

// The names of the tiles on which such a thing is drawn, row by row.
pub fn drawn(tab: BrowserTab, selector: Str) -> Text {
  var names = List<Text>()
  for y in 0..9 {
    for x in 0..11 {
      placed = css("{selector}[transform='translate({x * 100} {y * 100})']")
      if tab.count(placed) > 0 { names.push(Tile { x, y }.name()) }
    }
  }

  names.join(" ")
}

// An angel as a player knows it. A frozen one is blue, and has its hands drawn over its head. A
// free one isn't, and has its face drawn there.
pub const frozen_figure = ".angel.frozen > circle + .robe"
pub const free_figure = ".angel:not(.frozen) > circle + .folds:last-child"

// Gathers the statues, sets them on just these tiles and rings, for each group as in "A1 B1, C1".
pub fn test_tiles(tab: BrowserTab, groups: Str) {
  tab.click("1. Statues")
  for group in groups.split(',') {
    if not tab.is_disabled("Gather") { tab.click("Gather") }
    tap(tab, group)
    tab.click("Ring the bell")
  }
}

// Marks a tile that has no mark yet.
pub fn mark(tab: BrowserTab, name: Str, gaze: Str) {
  tab.click("2. Ghosts")
  tap(tab, name)
  tab.click("Look {gaze}")
}

// Draws a path through these corners, sets off and waits for the ending.
pub fn leave_by(tab: BrowserTab, corners: Str) {
  tab.click("3. Escape")
  tap(tab, corners)
  tab.click("Set off for the door")
  wait(10s)
}

// The first visit's gallery, after its first bell. It's muted, which keeps a test out of Chromium.
pub fn open_rung_vestibule() -> BrowserTab {
  tab = open_tab("/")
  tab.click("Mute")
  tab.click("Ring the bell")
  tab
}

pub fn open_muted(room: Str) -> BrowserTab {
  tab = open_tab("/?room={room}&gallery=1")
  tab.click("Mute")
  tab
}

// Marks the first gallery's ghost correctly, and draws a path through these corners.
pub fn plan_escape(tab: BrowserTab, corners: Str) {
  tab.click("2. Ghosts")
  tap(tab, "F4 F4")
  tab.click("3. Escape")
  tap(tab, corners)
}

// Marks these tiles, takes the shortest way to the door, and waits for the ending.
pub fn finish(tab: BrowserTab, marks: Str) {
  tab.click("2. Ghosts")
  tap(tab, marks)
  tab.click("3. Escape")
  tab.click(css("[aria-label*=', door']"))
  tab.click("Set off for the door")
  wait(10s)
}

pub fn stored(tab: BrowserTab) -> Map<Text, Text?> {
  Map.of(tab.stored_keys(:local), key => (key, tab.stored(:local, key)))
}

// Gives a tab all that's stored in another browser.
pub fn pass_on(from: BrowserTab, to: BrowserTab, is_heard: Bool = true) {
  for key, text in stored(from) { to.store(:local, key, text, is_heard: is_heard) }
}

// Replaces some text wherever it's stored, as another tab might.
pub fn forge(tab: BrowserTab, honest: Str, forged: Str, is_heard: Bool = true) {
  before = stored(tab)
  for key, text in before {
    tab.store(:local, key, text?.replace(honest, forged), is_heard: is_heard)
  }

  expect stored(tab) != before
}

// A save in one piece, as the page's earlier versions wrote it.
pub fn old_save_of(games: [Game]) -> Text {
  json.encode(Progress().plus(games.flat_map(it => [Entry.played(it), :latest_room(it.room)])))
}

pub fn saved_progress(tab: BrowserTab) -> Progress {
  old_save = json.try_decode<Progress>(tab.stored(:local, "progress") else "\{}")
    else panic("the save is sound")
  keys = tab.stored_keys(:local).filter(key => key.starts_with("progress/"))
  old_save.plus(keys.map(key => {
    Entry.read(key, tab.stored(:local, key) else "") else panic("the save is sound")
  }))
}

pub fn saved_game(tab: BrowserTab) -> Game? { saved_progress(tab).latest_game() }
