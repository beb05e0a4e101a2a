// Two tabs that act at the same moment. A browser takes a while to tell one tab what another has
// stored, and far longer while a tab is starting up. So each tab here has a browser of its own, and
// what they've written is only put together afterward.
import test_tabs { BrowserTab, css, open_blank_tab, open_tab, wait }
import ./driver { beside_par, choose, drawn, plan_escape, status }

with test_tabs

fn stored(tab: BrowserTab) -> Map<Text, Text?> {
  Map.of(tab.stored_keys(:local), key => (key, tab.stored(:local, key)))
}

fn blank_tab_beside(first: BrowserTab, browser: Str = "second") -> BrowserTab {
  second = open_blank_tab(browser: browser)
  for key, text in stored(first) { second.store(:local, key, text) }
  second
}

// Neither tab hears of what the other stores during `steps`. Where both write a key, `late` wins.
fn at_once(early: BrowserTab, late: BrowserTab, steps: fn()) {
  before = stored(early)
  expect stored(late) == before
  steps()
  var after = stored(early)
  for key, text in stored(late) {
    if before.get(key) != some(text) { after[key] = text }
  }

  for tab in [early, late] {
    for key, text in after {
      if tab.stored(:local, key) != text { tab.store(:local, key, text) }
    }
  }
}

fn shared_link(tab: BrowserTab) -> Text {
  tab.click("Share")
  (_, some(query)) = (tab.copied() else "").cut('?') else panic("the link has no query")
  query
}

test "a walk and its stars outlast a link that another tab is opening" {
  first = open_tab("/")
  first.click("Mute")
  plan_escape(first, "G6 G1 D1")
  second = blank_tab_beside(first)
  (early, late) = each((first, second), (second, first))
  at_once(early, late, () => {
    first.click("Set off for the door")
    second.visit("/?room=crypt&gallery=5")
  })

  expect status(first) == "Hold your breath…"
  wait(4s)
  expect status(first) == "A flawless escape" and shared_link(second) == "room=crypt&gallery=5"
  first.reload()
  first.click("Rooms")
  expect first.is_visible("The Vestibule, 1 ghost, 3 of 3 stars")
}

test "a first visit's bell outlasts a link that another tab is opening" {
  first = open_tab("/")
  first.click("Mute")
  second = blank_tab_beside(first)
  (early, late) = each((first, second), (second, first))
  at_once(early, late, () => {
    first.click("Ring the bell")
    second.visit("/?room=crypt&gallery=5")
  })

  first.reload()
  choose(first, "The Vestibule")
  expect drawn(first, ".clue") == "F2 D3 B4" and beside_par(first) == "1 / par 4"
}

test "links to two rooms can be opened at once" {
  first = open_tab("/")
  for title in ["The Crypt", "The Library"] { choose(first, title) }
  second = blank_tab_beside(first)
  at_once(first, second, () => {
    first.visit("/?room=crypt&gallery=5")
    second.visit("/?room=library&gallery=5")
  })

  third = open_tab("/")
  for (tab, title, name) in [(first, "The Crypt", "crypt"), (second, "The Library", "library")] {
    choose(third, title)
    for witness in [tab, third] { expect shared_link(witness) == "room={name}&gallery=5" }
  }
}
