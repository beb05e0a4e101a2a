// Two tabs that act at the same moment. A browser takes a while to tell one tab what another has
// stored, and far longer while a tab is starting up. So each tab here has a browser of its own, and
// what they've written is only put together afterward.
import test_tabs { BrowserTab, css, open_blank_tab, open_tab, wait }
import ./driver {
  beside_par, choose, drawn, pass_on, plan_vestibule_1, saved_progress, status, stored,
}
import ./rules/game { Game }
import ./rules/helpers
import ./rules/progress { Progress }
import ./rules/room { Room }

with test_tabs

fn blank_tab_beside(first: BrowserTab) -> BrowserTab {
  second = open_blank_tab(browser: "second")
  pass_on(first, second)
  second
}

// Neither tab hears of what the other stores during `steps`. Where both write a key, `late` wins.
fn at_once(early: BrowserTab, late: BrowserTab, steps: fn()) {
  before = stored(early)
  expect stored(late) == before
  steps()
  var after = stored(early)
  for key, text in stored(late) {
    if before.get(key) != some(text) { after[key] = text }
  }

  for tab in [early, late] {
    for key, text in after {
      if tab.stored(:local, key) != text { tab.store(:local, key, text) }
    }
  }
}

fn shared_link(tab: BrowserTab) -> Text {
  tab.click("Share")
  (_, some(query)) = (tab.copied() else "").cut('?') else panic("the link has no query")
  query
}

test "a walk and its stars outlast a link that another tab is opening" {
  first = open_tab("/")
  first.click("Mute")
  plan_vestibule_1(first, "G6 G1 D1")
  second = blank_tab_beside(first)
  (early, late) = each((first, second), (second, first))
  at_once(early, late, () => {
    first.click("Set off for the door")
    second.visit("/?room=crypt&gallery=5")
  })

  expect status(first) == "Hold your breath…"
  wait(4s)
  expect status(first) == "A flawless escape" and shared_link(second) == "room=crypt&gallery=5"
  first.reload()
  first.click("Rooms")
  expect first.is_visible("The Vestibule, 1 ghost, 3 of 3 stars")
}

test "a first visit's bell outlasts a link that another tab is opening" {
  first = open_tab("/")
  first.click("Mute")
  second = blank_tab_beside(first)
  (early, late) = each((first, second), (second, first))
  at_once(early, late, () => {
    first.click("Ring the bell")
    second.visit("/?room=crypt&gallery=5")
  })

  first.reload()
  choose(first, "The Vestibule")
  expect drawn(first, ".clue") == "F2 D3 B4" and beside_par(first) == "1 / par 4"
}

test "links to two rooms can be opened at once" {
  first = open_tab("/")
  for title in ["The Crypt", "The Library"] { choose(first, title) }
  second = blank_tab_beside(first)
  at_once(first, second, () => {
    first.visit("/?room=crypt&gallery=5")
    second.visit("/?room=library&gallery=5")
  })

  third = open_tab("/")
  for (tab, title, name) in [(first, "The Crypt", "crypt"), (second, "The Library", "library")] {
    choose(third, title)
    for witness in [tab, third] { expect shared_link(witness) == "room={name}&gallery=5" }
  }
}

// Each way that a tab comes to save something.
type Deed = move | ring | undo | hint | win | escape | deal | link | same_link | leave | go_on

// A tab that plays in `room`, and goes to `away` if it leaves.
data Player { tab: BrowserTab, room: Room, away: Room }

fn Player.act(self, deed: Deed) {
  match deed {
    :move => driver.tap(@tab, "B1")
    :ring => @tab.press("b")
    :undo => @tab.press("u")
    :hint => driver.take_hint(@tab)
    :win => for control in ["3. Escape", "Set off for the door"] { @tab.click(control) }
    :escape => {
      @tab.press("r")
      @act(:win)
    }
    :deal => for control in ["New gallery", "Leave it"] { @tab.click(control) }
    :link => @tab.visit("/?room={@away.name}&gallery=5")
    :same_link => @tab.visit("/?room={@room.name}&gallery=1")
    :leave => choose(@tab, @away.title)
    :go_on => {
      @act(:win)
      wait(10s)
      @tab.click(css("button", showing: "On to"))
    }
  }
}

// Each tab has a game that's ready to win three stars, and a statue that it can ring for or undo.
fn open_players(first_room: Room, second_room: Room) -> (Player, Player) {
  var ready = List<Game>()
  for place in [first_room, second_room] {
    var visit = Game(place, 1)
    truth = helpers.peek(visit)
    for ghost in truth.ghosts {
      visit.mark(ghost.tile)
      visit.aim_mark(ghost.gaze)
    }

    for tile in truth.safe_route { visit.lead_to(tile) }
    ready.push(visit)
  }

  link = "/?room={first_room.name}&gallery=1"
  first = driver.open_with_old_save(driver.old_save_of(ready), address: link)
  first.click("Mute")
  driver.tap(first, "A1")
  second = blank_tab_beside(first)
  second.visit("/?room={second_room.name}&gallery=1")
  driver.tap(second, "A2")
  pass_on(second, first)
  (
    Player { tab: first, room: first_room, away: :armory },
    Player { tab: second, room: second_room, away: :ballroom },
  )
}

// Checks the save that both tabs leave against the one that each would have left by itself.
fn expect_nothing_lost(early: BrowserTab, late: BrowserTab, steps: fn()) {
  before = saved_progress(early)
  var alone = List<Progress>()
  at_once(early, late, () => {
    steps()
    alone = [saved_progress(early), saved_progress(late)]
  })

  after = saved_progress(early)
  for place in Room.all {
    best = max(alone[0].stars_in(place), alone[1].stars_in(place))
    expect (place, after.stars_in(place)) == (place, best)

    // If both changed the room's game, either change may win.
    changed = alone.map(it => it.game_in(place)).filter(it => it != before.game_in(place))
    allowed = if changed.is_empty() { [before.game_in(place)] } else { changed }
    expect (place, allowed.has(after.game_in(place))) == (place, true)
  }
}

test "whatever two tabs do at once in different rooms, neither undoes the other" {
  set_time_limit(600s)
  (early, late) = open_players(:vestibule, :orangery)
  expect_nothing_lost(early.tab, late.tab, () => {
    early.act(each(Deed.all))
    late.act(each(Deed.all))
  })
}

test "whatever another tab does as a game is won in the same room, no star is lost" {
  set_time_limit(600s)
  (winner, other) = open_players(:vestibule, :vestibule)
  (early, late) = each((winner, other), (other, winner))
  expect_nothing_lost(early.tab, late.tab, () => {
    winner.act(:win)
    other.act(each(Deed.all))
  })

  expect saved_progress(other.tab).stars_in(:vestibule) == 3
}

test "a newcomer's tab that only goes from room to room undoes no move in any of them" {
  set_time_limit(120s)
  (place, is_mover_late) = (each(Room.vestibule, :crypt), each(false, true))
  (mover, visitor) = (open_tab("/"), open_tab("/", browser: "second"))
  (early, late) = if is_mover_late { (visitor, mover) } else { (mover, visitor) }
  at_once(early, late, () => {
    choose(mover, place.title)
    driver.tap(mover, "A1")
    for title in ["The Crypt", "The Library"] { choose(visitor, title) }
  })

  choose(visitor, place.title)
  for tab in [mover, visitor] { expect drawn(tab, ".statue").starts_with("A1") }
}
