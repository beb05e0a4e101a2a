// A floor and the ghosts that haunt it. A Gallery that breaks the brief's rules can't be made.
import json { Json }
import ./floor { Floor }
import ./sight { Ghost }
import ./tile { Tile }

// All but the floor is secret, so only the rules can read it. The page asks verdict.truth.
pub type Gallery {
  pub readonly floor: Floor,
  internal readonly ghosts: List<Ghost>,
  internal readonly safe_route: List<Tile>,
}
  claim stand_apart(@ghosts, @floor)
  // There's a route to the door, and no ghost sees any tile of it.
  claim @floor.is_route(@safe_route)
  claim every tile in @safe_route { not sight.is_seen(tile, @ghosts, @floor.pillars) }

pub Gallery is Json

// Whether each ghost has an open tile to itself, so that none hides in a pillar or in another.
pub fn stand_apart(ghosts: [Ghost], floor: Floor) -> Bool {
  claim result == every i in 0..ghosts.size {
    floor.is_open(ghosts[i].tile) and every j in 0..i { ghosts[j].tile != ghosts[i].tile }
  }

  for i, ghost in ghosts {
    if not floor.is_open(ghost.tile) { return false }
    if ghosts[..i].any(other => other.tile == ghost.tile) { return false }
  }

  true
}

// Returns none for a gallery that isn't fit to keep.
internal fn Gallery.haunted_by(ghosts: [Ghost], floor: Floor) -> Gallery? {
  claim if result is some(gallery) { gallery.ghosts == ghosts and gallery.floor == floor }

  if not stand_apart(ghosts, floor) { return none }
  safe_route = try floor.find_way(
    floor.entrance,
    floor.door,
    tile => not sight.is_seen(tile, ghosts, floor.pillars),
  )

  // The search has no proof of its own, so its answer is checked.
  is_watched = safe_route.any(tile => sight.is_seen(tile, ghosts, floor.pillars))
  if is_watched or not floor.is_route(safe_route) { panic("the search found a bad route") }
  Gallery { floor: copy floor, ghosts, safe_route }
}

internal fn Gallery.is_watched(self, tile: Tile) -> Bool {
  // The claims about bells, clues and escapes all rest on this one.
  claim result == any ghost in @ghosts {
    ghost.faces(tile)
      and every pillar in @floor.pillars { not sight.blocks(pillar, ghost.tile, tile) }
  }

  sight.is_seen(tile, @ghosts, @floor.pillars)
}
