import random
import ./helpers { at, small_floor, tiles }

test "a route goes from the entrance to the door, a step at a time" {
  plan = small_floor("E3")
  expect plan.is_route(tiles("E5 E4 D4 D3 D2 E2 E1"))
  expect not plan.is_route([])
  expect not plan.is_route(tiles("E5 E4 E3 E2 E1"))
  expect not plan.is_route(tiles("E5 E4 D3 E2 E1"))
  expect not plan.is_route(tiles("E5 E4 F4 F3 F2 E2 E1"))
  expect not plan.is_route(tiles("E4 D4 D3 D2 E2 E1"))
  expect not plan.is_route(tiles("E5 E4 D4 D3 D2 E2"))
}

test "the search goes round pillars and forbidden tiles" {
  plan = small_floor("E3")
  way = plan.find_way(at("E4"), at("E2"), tile => tile != at("D3"))
  expect way == tiles("E4 D4 C4 C3 C2 D2 E2")
  expect plan.find_way(at("A1"), at("A1"), _ => true) == tiles("A1")
  expect plan.find_way(at("E4"), at("E3"), _ => true) is none
  expect plan.find_way(at("E4"), at("E2"), tile => tile.y != 2) is none
}

// A slow model, which counts how many times the reachable tiles have to spread.
fn fewest_steps(from: Tile, to: Tile, allowed: [Tile]) -> Int? {
  var reached = allowed.filter(spot => spot == from)
  for steps in 0..allowed.size {
    if reached.has(to) { return steps }
    reached = allowed.filter(spot => reached.any(other => other.steps_to(spot) <= 1))
  }

  none
}

// The builder judges a detour by the length of the way that's found.
test "the search finds a shortest way" (seed: Int) {
  var rng = random.new(seed)
  spots = rng.sample(small_floor("").tiles(), 25)
  plan = Floor { ..small_floor(""), pillars: spots[..3] }
  (forbidden, allowed) = (spots[3..7], spots[7..])
  for to in spots {
    way = plan.find_way(allowed[0], to, spot => not forbidden.has(spot))
    expect way.map(found => found.size - 1) == fewest_steps(allowed[0], to, allowed)
  }
}
