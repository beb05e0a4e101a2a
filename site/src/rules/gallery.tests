import random
import ./helpers { ghost_at, small_floor, small_gallery, tiles }
import ./sight { Gaze }

test "the safe route passes behind the ghost" {
  route = small_gallery().safe_route
  expect route.size == 9 and route[3..6] == tiles("A4 A3 A2")
}

test "a gallery is dropped if the door, the entrance or a whole row is watched" {
  for ghost in [ghost_at("E1", :north), ghost_at("E5", :south)] {
    expect Gallery.haunted_by([ghost], small_floor("")) is none
  }

  back_to_back = [ghost_at("D3", :west), ghost_at("E3", :east)]
  expect Gallery.haunted_by(back_to_back[..1], small_floor("")) is not none
  expect Gallery.haunted_by(back_to_back, small_floor("")) is none
}

test "a gallery is dropped if a ghost is in a pillar, in another ghost or off the floor" {
  expect Gallery.haunted_by([ghost_at("B2", :west)], small_floor("B2")) is none
  expect Gallery.haunted_by([ghost_at("B2", :west), ghost_at("B2", :north)], small_floor(""))
    is none
  expect Gallery.haunted_by([ghost_at("H2", :east)], small_floor("")) is none
}

// A slow model, which lets the reachable tiles spread until they can't have further to go.
fn can_cross(ghosts: [Ghost], plan: Floor) -> Bool {
  safe = plan.open_tiles().filter(tile => not sight.is_seen(tile, ghosts, plan.pillars))
  var reached = safe.filter(tile => tile == plan.entrance)
  for _ in safe {
    reached = safe.filter(tile => reached.any(other => other.steps_to(tile) <= 1))
  }

  reached.has(plan.door)
}

test "a gallery is kept just when it can be crossed unseen" (seed: Int) {
  var rng = random.new(seed)
  spots = rng.sample(small_floor("").tiles(), 6)
  plan = Floor { ..small_floor(""), pillars: spots[2..] }
  ghosts = spots[..2].map(tile => Ghost { tile, gaze: Gaze.all[rng.below(8)] })
  expect (Gallery.haunted_by(ghosts, plan) is not none) == can_cross(ghosts, plan)
}
