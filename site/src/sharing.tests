import test_tabs { css, open_tab, wait }
import ./driver { drawn, status }
import ./rules/game { Game }
import ./rules/room { Room }

with test_tabs

test "a friend who opens the link gets the same gallery, without the clues" {
  tab = open_tab("/?room=armory&gallery=77")
  driver.tap(tab, "A1")
  tab.click("Ring the bell")
  tab.click("Share")
  (_, some(query)) = (tab.copied() else "").cut('?') else panic("the link has no query")
  expect query == "room=armory&gallery=77"

  friend = open_tab("/?{query}", browser: "phone")
  expect friend.is_visible("The Armory") and friend.address() == "/"
  expect drawn(friend, ".pillar") == drawn(tab, ".pillar") and drawn(friend, ".clue") == ""
  tab.visit("/?{query}")
  expect drawn(tab, ".clue") == "A1"
}

// The page builds its galleries in JavaScript, and the rules' tests check those of native code.
test "a link to any room opens the gallery that the rules build" {
  (place, seed) = (each(Room.all), each(4, Int.max_value()))
  tab = open_tab("/?room={place.name}&gallery={seed}")
  expect driver.saved_game(tab) == Game(place, seed)
  expect tab.is_visible(place.title) and tab.is_visible("Exactly {place.ghosts}")
}

test "a broken link says so, and leaves a game to play" {
  tab = open_tab(each("/?room=attic&gallery=1", "/?room=crypt", "/?room=crypt&gallery=1e99"))
  expect tab.is_visible("That link doesn't lead to a gallery.") and tab.is_visible("The Vestibule")
}

test "any whole number names a gallery" {
  tab = open_tab("/?room=cloister&gallery={each(Int.min_value(), -1, Int.max_value())}")
  tab.reload()
  expect tab.is_visible("The Cloister")
}

test "neither a link nor a new gallery throws away clues without asking" {
  tab = open_tab("/")
  tab.click("Ring the bell")
  tab.visit("/?room=vestibule&gallery=2")
  tab.click("Keep it")
  tab.click("New gallery")
  tab.click("Keep it")
  expect tab.count(css(".clue")) == 3
  tab.click("New gallery")
  tab.click("Leave it")
  expect tab.count(css(".clue")) == 0
}

test "a link doesn't throw away marks and a path without asking" {
  tab = driver.open_bare_vestibule()
  driver.plan_vestibule_1(tab, "G6 G1 D1")
  tab.visit("/?room=vestibule&gallery=2")
  expect tab.is_visible("Keep it")
}

test "whatever the player has put on the floor is kept, until they agree to leave it" {
  tab = driver.open_bare_vestibule()
  tab.click(each("1. Statues", "2. Ghosts", "3. Escape"))
  driver.tap(tab, "F6")
  before = driver.saved_game(tab)
  is_by_link = each(false, true)
  for answer in ["Keep it", "Leave it"] {
    if is_by_link { tab.visit("/?room=vestibule&gallery=2") } else { tab.click("New gallery") }
    expect driver.saved_game(tab) == before
    tab.click(answer)
    expect (driver.saved_game(tab) == before) == (answer == "Keep it")
  }

  // The new gallery is untouched, so there's nothing to ask about.
  tab.visit("/?room=vestibule&gallery=3")
  expect driver.saved_game(tab) == Game(:vestibule, 3)
}

test "Share says what the link opens" {
  tab = open_tab("/")
  tab.click("Share")
  expect tab.is_visible("Link copied. It opens this gallery, without your clues.")
}

test "New gallery doesn't ask about a first visit's untouched statues" {
  tab = open_tab("/")
  tab.click("New gallery")
  expect tab.count(css("dialog")) == 0 and drawn(tab, ".statue") == ""
  expect status(tab) == "Set out statues wherever you think a ghost may be looking."
}

test "New gallery doesn't ask during the walk, whose ending never shows but whose stars are kept" {
  tab = open_tab("/")
  driver.plan_vestibule_1(tab, "G6 G1 D1")
  tab.click("Set off for the door")
  wait(1s)
  always(
    () => tab.count(css("dialog, .ending")) == 0,
    () => {
      tab.click("New gallery")
      wait(10s)
    },
  )

  expect tab.is_visible("Ring the bell")
  tab.click("Rooms")
  expect tab.is_visible("The Vestibule, 1 ghost, 3 of 3 stars")
}

test "a link asks before it replaces a hinted game, whose gallery can be begun again unhinted" {
  tab = open_tab("/")
  driver.take_hint(tab)
  tab.visit("/?room=vestibule&gallery=2")
  expect tab.is_visible("Leave your game in The Vestibule?")
  tab.click("Leave it")
  tab.visit("/?room=vestibule&gallery=1")
  expect tab.count(css("dialog")) == 0 and driver.beside_par(tab) == "0 / par 4"
  driver.mark(tab, "F4", "west")
  driver.leave_by(tab, "G6 G1 D1")
  expect status(tab) == "A flawless escape"
}
