// Saves in one piece, which earlier versions of the page wrote, whether they're sound or damaged.
import json
import test_tabs { css, wait }
import ./driver {
  beside_par, damage_report, drawn, open_bare_vestibule, open_with_old_save, play_three_rooms,
}
import ./rules/helpers { first_version_save, one_piece_save }

with test_tabs

test "a game that the page's first version saved still opens" {
  tab = open_with_old_save(first_version_save)
  expect drawn(tab, ".statue") == "F1 D3 B4" and drawn(tab, ".clue.watched") == "D3 B4"
}

test "a save in one piece opens whole, and is all still there after a move" {
  tab = open_with_old_save(one_piece_save)
  for statues in ["A1", "A1 B1"] {
    expect tab.texts(css(".placard h2")) == ["The Orangery"] and tab.count(css(".toast")) == 0
    expect drawn(tab, ".statue") == statues and drawn(tab, ".clue.watched") == "A1"
    expect beside_par(tab) == "1 / par 7, hint taken"
    tab.click("Rooms")
    expect tab.is_visible("The Vestibule, 1 ghost, 3 of 3 stars")
    tab.press("escape")
    driver.tap(tab, "B1")
    tab.reload()
  }

  driver.choose(tab, "The Vestibule")
  expect driver.status(tab) == "A flawless escape"
}

test "stars that an earlier version wins in a tab that's still open are kept" {
  tab = open_bare_vestibule()
  driver.tap(tab, "A1")
  driver.store_old_save(tab, one_piece_save)
  driver.tap(tab, "B1")
  tab.click("Rooms")
  expect tab.is_visible("The Vestibule, 1 ghost, 3 of 3 stars") and drawn(tab, ".statue") == "A1 B1"
}

test "a first visit and a sound save bring no message" {
  tab = open_with_old_save(each(none, some(first_version_save)))
  expect tab.count(css(".toast")) == 0
}

test "the page says that it has set some of a save aside, until a move has been saved" {
  tab = open_with_old_save(
    each(
      "hello",
      "",
      first_version_save.replace(`"west"`, `"north"`),
      first_version_save.replace(`"clues"`, `"hints"`),
      first_version_save.replace(`"best"`, `"worst"`),
    )
  )

  wait(1m)
  expect tab.is_visible(damage_report)
  tab.reload()
  expect tab.is_visible(damage_report)
  driver.tap(tab, "A1")
  tab.reload()
  expect not tab.is_visible(damage_report) and drawn(tab, ".statue").starts_with("A1")
}

test "a link, which saves as the page opens, doesn't hide that a save was set aside" {
  tab = open_with_old_save("hello", address: "/?room=cloister&gallery=1")
  expect tab.is_visible("The Cloister") and tab.is_visible(damage_report)
}

test "whatever is wrong with one room in an old save, the stars and the other rooms' games are kept" {
  set_time_limit(120s)

  // Without the Cloister's game to go back to, the page opens on the Vestibule's.
  (honest, damaged, opens_on) = each(
    (`"room":"cloister"`, `"room":"crypt"`, "The Vestibule"),
    (`"room":"cloister","seed":1`, `"room":"cloister","seed":"one"`, "The Vestibule"),
    (`"columns":7,"rows":7`, `"columns":7,"rows":2`, "The Vestibule"),
    (`["vestibule",3]`, `["vestibule",3],["cloister",4]`, "The Cloister"),
    (`["cloister",{`, `["crypt",{`, "The Cloister"),
    (`"latest_room":"cloister"`, `"latest_room":"attic"`, "The Vestibule"),
    (`"cloister"`, `"attic"`, "The Vestibule"),
  )

  text = json.encode(driver.saved_progress(play_three_rooms()))
  expect text.contains(honest)
  tab = open_with_old_save(text.replace(honest, damaged), browser: "older")
  expect tab.texts(css(".placard h2")) == [opens_on] and tab.is_visible(damage_report)
  tab.visit("/?room=orangery&gallery=1")
  expect drawn(tab, ".clue") == "A1"

  // They outlast the next save too, and what was set aside is still in the browser.
  driver.tap(tab, "B1")
  tab.reload()
  expect not tab.is_visible(damage_report)
  tab.click("Rooms")
  expect tab.has_text(css("dialog"), "You have 3 of 24 stars.")
  expect tab.stored_keys(:local).any(key => (tab.stored(:local, key) else "").contains(damaged))
}

test "a room whose game is damaged goes back to the old save's, which is never written over" {
  tab = open_with_old_save(one_piece_save)
  driver.tap(tab, "B1")
  expect drawn(tab, ".statue") == "A1 B1"
  text = tab.stored(:local, "progress/orangery/played") else panic("that game was saved")
  tab.store(:local, "progress/orangery/played", text[..text.size - 5])
  tab.reload()
  expect tab.is_visible(damage_report) and tab.texts(css(".placard h2")) == ["The Orangery"]
  expect drawn(tab, ".statue") == "A1"
  tab.click("Rooms")
  expect tab.is_visible("The Vestibule, 1 ghost, 3 of 3 stars")
  expect driver.stored_old_save(tab) == one_piece_save
}
