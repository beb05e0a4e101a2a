import test_tabs { open_tab, wait }
import ./driver { drawn, status }

with test_tabs

test "a whole game can be played by keyboard" {
  tab = open_tab("/")
  tab.focus("E6, entrance")
  for key in "g down enter up space b".words() { tab.press(key) }
  expect drawn(tab, ".pose-frozen") == "E5" and drawn(tab, ".pose-bumped") == "E6"

  for key in "2 enter x".words() { tab.press(key) }
  expect drawn(tab, ".mark") == ""
  for key in "up right enter r".words() { tab.press(key) }
  expect drawn(tab, ".mark:has(.looks-west)") == "F4"

  for key in "3 right down down enter up up up up up enter left left left enter".words() {
    tab.press(key)
  }

  tab.press_in("Set off for the door", "enter")
  wait(4s)
  expect status(tab) == "A flawless escape"
}

test "plain arrows move the focus, even onto a pillar, and Tab stops only where it has got to" {
  tab = open_tab("/")
  tab.focus("E6, entrance")
  for key in "down ctrl+up alt+up right up".words() { tab.press(key) }
  expect tab.is_focused("F5, pillar")
  expect drawn(tab, ".board rect[role=button]:not([tabindex='-1'])") == "F5"
}
