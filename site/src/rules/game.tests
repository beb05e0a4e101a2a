import ./helpers { at, ghost_at, tiles, vestibule }

fn with_statues(names: Str) -> Game {
  var game = vestibule()
  for spot in tiles(names) { game.set_out(spot) }
  game
}

fn standing(game: Game) -> Text { game.statues.map(statue => statue.tile.name()).join(" ") }

test "a bell leaves a clue on each statue's starting tile, once" {
  var game = with_statues("D4 F3")
  game.ring()
  game.ring()
  expect standing(game) == "D4 F1" and game.bells == 2
  expect game.clues.map(clue => "{clue.tile.name()} {clue.is_watched}")
    == ["D4 true", "F3 false", "F2 false"]
}

test "a bell that could teach nothing isn't counted" {
  var game = with_statues("")
  game.ring()
  expect game.bells == 0
  game.set_out(at("D4"))
  game.ring()
  game.ring()
  expect game.bells == 1
}

test "a statue can't be put in a pillar, on another statue or off the floor" {
  var game = with_statues("C3 A1 A1 K9 B1")
  for spot in tiles("C3 B1 K9") { game.carry_statue(at("A1"), spot) }
  expect standing(game) == "A1 B1" and game.statues_in_hand() == 3
}

test "an empty hand takes spent statues first, then those that crept, and then the oldest" {
  var game = with_statues("G2 D4 G4 A1 G6")
  game.ring()
  game.set_out(at("B1"))
  game.set_out(at("C1"))
  expect standing(game) == "G1 G3 G5 B1 C1"
  for spot in tiles("D1 E1 F1 A2") { game.set_out(spot) }
  expect standing(game) == "C1 D1 E1 F1 A2"
}

test "with every ghost marked, a new mark moves the current one" {
  var game = Game(:orangery, 1)
  for spot in tiles("A1 A1 C3 B1") { game.mark(spot) }
  game.choose_mark(at("A1"))
  game.aim_mark(:east)
  game.mark(at("D1"))
  expect game.marks == [ghost_at("B1", :south), ghost_at("D1", :east)]
  game.erase_mark()
  expect game.marks == [ghost_at("B1", :south)]
}

test "a mark turns only to the ways that the room's ghosts can look" {
  var straight = vestibule(), diagonal = Game(:cloister, 1)
  straight.mark(at("A1"))
  straight.aim_mark(:northeast)
  straight.turn_mark()
  straight.turn_mark()
  expect straight.marks == [ghost_at("A1", :north)]
  diagonal.mark(at("A1"))
  diagonal.turn_mark()
  expect diagonal.marks == [ghost_at("A1", :southwest)]
}

test "the path grows to a far tile, and is cut back to one that's on it" {
  var game = vestibule()
  for spot in tiles("G6 G4 F5") { game.lead_to(spot) }
  expect game.path == tiles("E6 F6 G6 G5 G4")
  game.lead_to(at("F6"))
  expect game.path == tiles("E6 F6")
}

test "setting off needs every ghost marked and a path to the door" {
  var game = vestibule()
  game.lead_to(at("D1"))
  expect not game.can_set_off()
  game.mark(at("A1"))
  expect game.can_set_off()
  game.lead_to(at("E6"))
  game.set_off()
  expect not game.has_set_off
}

test "nothing changes once the statue has set off" (spot: Tile) {
  var game = with_statues("G2")
  game.mark(at("A1"))
  game.lead_to(at("D1"))
  game.set_off()
  before = copy game

  game.set_out(spot)
  game.carry_statue(at("G2"), spot)
  game.ring()
  game.pick_up(at("G2"))
  game.gather_statues()
  game.mark(spot)
  game.carry_mark(at("A1"), spot)
  game.turn_mark()
  game.erase_mark()
  game.lead_to(spot)
  game.step_to(spot)
  game.take_hint()
  game.put_back(vestibule())
  expect game == before
}

// A new game that has the same room, seed and floor as this one, but other ghosts.
pub fn with_other_ghosts(game: Game, ghosts: [Ghost]) -> Game {
  plan = game.gallery.floor
  other = Gallery.haunted_by(ghosts, plan) else panic("those ghosts leave no way out")
  Game { room: game.room, seed: game.seed, gallery: other, path: [plan.entrance] }
}

test "a mark can't be carried into a pillar, onto another mark or off the floor" {
  var game = Game(:orangery, 1)
  for spot in tiles("A1 B1") { game.mark(spot) }
  for spot in tiles("C3 B1 K9") { game.carry_mark(at("A1"), spot) }
  expect game.marks == [ghost_at("A1", :south), ghost_at("B1", :south)]
  game.carry_mark(at("A1"), at("A2"))
  expect game.marks == [ghost_at("B1", :south), ghost_at("A2", :south)]
}

test "putting the pieces back keeps the clues, the bell and the hint" {
  earlier = with_statues("D4 F3")
  var game = copy earlier
  game.ring()
  game.mark(at("A1"))
  game.lead_to(at("G6"))
  game.take_hint()
  game.put_back(earlier)
  expect (game.statues, game.marks, game.path) == (earlier.statues, earlier.marks, earlier.path)
  expect game.clues.size == 2 and game.bells == 1 and game.is_hinted
}

test "no pieces are put back from another room or gallery" {
  var game = with_statues("A1")
  game.put_back(each(Game(:vestibule, 2), Game(:cloister, 1)))
  expect game == with_statues("A1")
}
