import random
import ./floor { Floor }
import ./helpers { ghost_at, small_floor, small_gallery }
import ./sight

test "a lone ghost in the open is the only answer" { expect has_one_answer(small_gallery()) }

test "a ghost that adds nothing to another's sight can't be found" {
  ghosts = [ghost_at("D3", :west), ghost_at("B3", :west)]
  hall = Gallery.haunted_by(ghosts, small_floor("")) else panic("column E is unwatched")
  expect not has_one_answer(hall)
}

test "a ghost that stares into a corner could be looking several ways" {
  hall = Gallery.haunted_by([ghost_at("A1", :north)], small_floor("")) else panic("it sees only A1")
  expect not has_one_answer(hall)
}

// A slow model, which tries every pair of ghosts.
fn is_only_pair(hall: Gallery) -> Bool {
  tiles = hall.floor.open_tiles()
  everyone = tiles.flat_map(tile => Gaze.all.map(gaze => Ghost { tile, gaze }))
  for i, first in everyone {
    for second in everyone[i..] {
      pair = [first, second]
      if hall.ghosts.all(ghost => pair.has(ghost)) { continue }
      pillars = hall.floor.pillars
      if tiles.all(tile => sight.is_seen(tile, pair, pillars) == hall.is_watched(tile)) {
        return false
      }
    }
  }

  true
}

test "the search agrees with trying every pair" (seed: Int) {
  var rng = random.new(seed)
  spots = rng.sample(small_floor("").tiles(), 5)
  plan = Floor { ..small_floor(""), pillars: spots[2..] }
  ghosts = spots[..2].map(tile => Ghost { tile, gaze: Gaze.all[rng.below(8)] })
  hall = Gallery.haunted_by(ghosts, plan) else return
  expect has_one_answer(hall) == is_only_pair(hall)
}
