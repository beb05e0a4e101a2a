import ./helpers { at, tiles, vestibule }

fn with_statues(names: Str) -> Game {
  var game = vestibule()
  for spot in tiles(names) { game.set_out(spot) }
  game
}

fn standing(game: Game) -> Text { game.statues.map(statue => statue.tile.name()).join(" ") }

test "a bell leaves a clue on each statue's starting tile, once" {
  var game = with_statues("D4 F3")
  game.ring()
  game.ring()
  expect standing(game) == "D4 F1" and game.bells == 2
  expect game.clues.map(clue => "{clue.tile.name()} {clue.is_watched}")
    == ["D4 true", "F3 false", "F2 false"]
}

test "a bell that could teach nothing isn't counted" {
  var game = with_statues("")
  game.ring()
  expect game.bells == 0
  game.set_out(at("D4"))
  game.ring()
  game.ring()
  expect game.bells == 1
}

test "a statue can't be put in a pillar, on another statue or off the floor" {
  var game = with_statues("C3 A1 A1 K9 B1")
  for spot in tiles("C3 B1 K9") { game.carry_statue(at("A1"), spot) }
  expect standing(game) == "A1 B1" and game.statues_in_hand() == 3
}

test "an empty hand takes spent statues first, then those that crept, and then the oldest" {
  var game = with_statues("G2 D4 G4 A1 G6")
  game.ring()
  game.set_out(at("B1"))
  game.set_out(at("C1"))
  expect standing(game) == "G1 G3 G5 B1 C1"
  for spot in tiles("D1 E1 F1 A2") { game.set_out(spot) }
  expect standing(game) == "C1 D1 E1 F1 A2"
}
