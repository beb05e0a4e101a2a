// Hints in two tabs. Their words, signs and cost in one tab are tested in panel/hinting.tests.
import test_tabs { css, open_tab }
import ../driver {
  beside_par, click_through, drawn, hint_words, open_bare_vestibule, plan_vestibule_1,
  ring_elsewhere,
}

with test_tabs

test "another tab hears that a hint was taken, and its bell takes the hint away" {
  first = driver.open_muted_link("cloister")
  second = open_tab("/")
  driver.take_hint(first)
  expect beside_par(second) == "0 / par 4, hint taken" and hint_words(second) == ""
  for tab in [first, second] { click_through(tab, "New gallery, then Keep it") }
  second.visit("/?room=cloister&gallery=2")
  second.click("Keep it")

  driver.tap(second, "A1")
  expect hint_words(first).starts_with("In doubt")
  second.click("Ring the bell")
  expect hint_words(first) == ""
}

test "a hint goes when another tab changes the marks or the gallery, or sets off" {
  first = driver.open_muted_rung_vestibule()
  plan_vestibule_1(first, "G6 G1 D1")
  driver.take_hint(first)
  second = open_tab("/")
  expect hint_words(first).starts_with("In doubt")
  click_through(
    second,
    each(
      "2. Ghosts, then Look north",
      "New gallery, then Leave it",
      "3. Escape, then Set off for the door",
    ),
  )
  expect hint_words(first) == ""
}

test "accepting a hint gives the one for the game as it is by then, and costs no other game a star" {
  set_time_limit(120s)
  (meanwhile, words, bells) = each(
    (
      "Hint, then Take the hint",
      "In doubt, so worth a test: A1, G1, B2, A3, A6.",
      "1 / par 4, hint taken",
    ),
    (
      "2. Ghosts, then Look north",
      "Your mark on F4, looking north, is wrong.",
      "1 / par 4, hint taken",
    ),
    (
      "Gather, then F4, marked ghost looking west, in a mark's sight, then Ring the bell",
      "Your marks are certain.",
      "2 / par 4",
    ),
    ("New gallery, then Leave it", "", "0 / par 4"),
    ("3. Escape, then Set off for the door", "", "1 / par 4"),
  )

  first = driver.open_muted_rung_vestibule()
  plan_vestibule_1(first, "G6 G1 D1")
  first.click("Hint")
  second = open_tab("/")
  click_through(second, meanwhile)
  first.click("Take the hint")
  expect (hint_words(first), beside_par(first), beside_par(second)) == (words, bells, bells)
}

test "a tab that has fallen behind catches up before it gives a hint, even a second one" {
  sleeper = open_bare_vestibule()
  driver.take_hint(sleeper)
  newer = ring_elsewhere(sleeper, each(1, 2))
  sleeper.click("Hint")
  expect drawn(sleeper, ".clue") == "A2 G2" and hint_words(sleeper) == ""
  sleeper.click("Not now")
  expect driver.saved_game(sleeper) == newer
}

test "a tab that slept through a hint can't earn three stars" {
  sleeper = driver.open_muted_rung_vestibule()
  plan_vestibule_1(sleeper, "G6 G1 D1")
  driver.forge(sleeper, `"is_hinted":false`, `"is_hinted":true`, is_heard: false)
  click_through(sleeper, "Set off for the door, then Set off for the door")
  expect sleeper.count(css(".won")) == 2
}

test "a hint doesn't outlast a fresh start in the same gallery, which hasn't paid for it" {
  tab = open_bare_vestibule()
  driver.take_hint(tab)
  driver.forge(tab, `"is_hinted":true`, `"is_hinted":false`)
  expect hint_words(tab) == "" and beside_par(tab) == "0 / par 4"
}
