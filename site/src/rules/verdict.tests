import ./helpers { at, tiles, vestibule }
import ./room { Room }
import ./sight { Gaze }

fn played(bells: Int, gaze: Gaze, corners: Str, is_hinted: Bool = false) -> Game {
  var visit = vestibule()
  if is_hinted { visit.take_hint() }
  for spot in tiles("A1 B1 C1 D1 E1")[..bells] {
    visit.set_out(spot)
    visit.ring()
  }

  visit.mark(at("F4"))
  visit.aim_mark(gaze)
  for spot in tiles(corners) { visit.lead_to(spot) }
  visit.set_off()
  visit
}

test "the led statue freezes on the first watched tile, even if the ghost was found" {
  visit = played(0, :west, "E5 D5 D1")
  expect caught_at(visit) == 1 and last_step(visit) == 1
  expect ghosts_found(visit) == 1 and stars(visit) == 0
}

test "the stars are for escaping, for finding every ghost, and for keeping to par" {
  expect stars(vestibule()) == 0
  expect stars(played(0, :north, "G6 G1 D1")) == 1
  expect stars(played(5, :west, "G6 G1 D1")) == 2
  expect stars(played(4, :west, "G6 G1 D1")) == 3
}

test "a hint costs the third star, and no other" {
  expect stars(played(each(0, 4, 5), :west, "G6 G1 D1", is_hinted: true)) == 2
  expect stars(played(0, :north, "G6 G1 D1", is_hinted: true)) == 1
}

test "in every room, a player's own moves can find each ghost and win all three stars" (
  place: Room,
  seed: Int,
) {
  set_time_limit(120s)
  var visit = Game(place, seed)
  hall = copy visit.gallery
  for found, ghost in hall.ghosts {
    visit.mark(ghost.tile)
    for _ in place.gazes() {
      if visit.marks.last() == ghost { break }
      expect ghosts_found(visit) == found
      visit.turn_mark()
    }

    expect ghosts_found(visit) == found + 1
  }

  for spot in hall.safe_route { visit.lead_to(spot) }
  visit.set_off()
  expect stars(visit) == 3
}
