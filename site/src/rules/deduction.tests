import random
import ./floor { Floor }
import ./helpers { ghost_at, small_floor, small_gallery }
import ./sight

test "a lone ghost in the open is the only answer" { expect has_one_answer(small_gallery()) }

test "a ghost that adds nothing to another's sight can't be found" {
  ghosts = [ghost_at("D3", :west), ghost_at("B3", :west)]
  hall = Gallery.haunted_by(ghosts, small_floor("")) else panic("column E is unwatched")
  expect not has_one_answer(hall)
}

test "a ghost that stares into a corner could be looking several ways" {
  hall = Gallery.haunted_by([ghost_at("A1", :north)], small_floor("")) else panic("it sees only A1")
  expect not has_one_answer(hall)
}

// A slow model, which tries every pair of ghosts.
fn is_only_pair(hall: Gallery) -> Bool {
  tiles = hall.floor.open_tiles()
  everyone = tiles.flat_map(tile => Gaze.all.map(gaze => Ghost { tile, gaze }))
  for i, first in everyone {
    for second in everyone[i..] {
      pair = [first, second]
      if hall.ghosts.all(ghost => pair.has(ghost)) { continue }
      pillars = hall.floor.pillars
      if tiles.all(tile => sight.is_seen(tile, pair, pillars) == hall.is_watched(tile)) {
        return false
      }
    }
  }

  true
}

// The tiles that these ghosts would watch, as a bit for each open tile.
fn sight_bits(ghosts: [Ghost], plan: Floor) -> i128 {
  var bits = i128(0)
  for spot in plan.open_tiles() {
    bits = 2 * bits + (if sight.is_seen(spot, ghosts, plan.pillars) { 1 } else { 0 })
  }

  bits
}

// A slow model for any number of ghosts. Another answer has to do without one of the true ghosts,
// so this leaves out each in turn, and lists all that the same number of others could watch.
pub fn is_only_answer(hall: Gallery) -> Bool {
  watched = sight_bits(hall.ghosts, hall.floor)
  everyone = hall.floor.open_tiles().flat_map(tile => Gaze.all.map(gaze => Ghost { tile, gaze }))
  fitting = everyone.filter(ghost => (sight_bits([ghost], hall.floor) | watched) == watched)
  for absent in hall.ghosts {
    sights = fitting.filter(ghost => ghost != absent).map(ghost => sight_bits([ghost], hall.floor))
    widest =
      sights.filter(bits => not sights.any(wider => wider != bits and (wider | bits) == wider))
    var unions = Set.of([i128(0)])
    for _ in hall.ghosts {
      for union in copy unions {
        for bits in widest { unions.add(union | bits) }
      }
    }

    if unions.has(watched) { return false }
  }

  true
}

test "the search agrees with trying every pair" (seed: Int) {
  var rng = random.new(seed)
  spots = rng.sample(small_floor("").tiles(), 5)
  plan = Floor { ..small_floor(""), pillars: spots[2..] }
  ghosts = spots[..2].map(tile => Ghost { tile, gaze: Gaze.all[rng.below(8)] })
  hall = Gallery.haunted_by(ghosts, plan) else return
  expect has_one_answer(hall) == is_only_pair(hall)
  expect is_only_answer(hall) == is_only_pair(hall)
}
