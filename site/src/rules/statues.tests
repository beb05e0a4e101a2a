import random
import ./helpers { small_gallery, tiles }

fn ring(names: Str) -> Text {
  after = after_bell(tiles(names).map(tile => Statue { tile }), small_gallery())
  after.map(statue => "{statue.pose.name} {statue.tile.name()}").join(", ")
}

test "only the starting tile decides whether a statue freezes" {
  expect ring("C5") == "crept C4"
  expect ring("C2") == "frozen C2"
}

test "a pillar hides a statue, and another statue doesn't" {
  expect ring("E3") == "crept E2"
  expect ring("C2 D1") == "frozen C2, frozen D1"
}

test "an unseen statue that's blocked isn't mistaken for a frozen one" {
  expect ring("A1") == "bumped A1"
  expect ring("B5 B4 B3") == "bumped B5, bumped B4, frozen B3"
}

test "a file of statues creeps together, whichever was set out first" {
  expect ring("A3 A5 A4") == "crept A2, crept A4, crept A3"
  expect ring("") == ""
}

test "an unseen statue stays on its tile only if something is in its way" (seed: Int) {
  var rng = random.new(seed)
  hall = small_gallery()
  after = after_bell(rng.sample(hall.floor.open_tiles(), 9).map(tile => Statue { tile }), hall)
  for statue in after.filter(statue => statue.pose == :bumped) {
    ahead = Tile.at(statue.tile.x, statue.tile.y - 1) else continue
    expect hall.floor.pillars.has(ahead) or after.any(other => other.tile == ahead)
  }
}
