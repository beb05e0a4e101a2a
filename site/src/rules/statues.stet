// What the statues do when the bell rings. They all face the door's wall.
import ./floor { Floor }
import ./gallery { Gallery }
import ./tile { Tile }

// A statue is `waiting` until it has heard a bell. One that `bumped` was unseen, but had a wall, a
// pillar or another statue in its way, so it only shuffled to the edge of its tile.
pub type Pose = waiting | frozen | crept | bumped
pub data Statue { tile: Tile, pose: Pose = :waiting }

pub spec fn stand_apart(statues: [Statue], floor: Floor) -> Bool {
  every i in 0..statues.size {
    floor.is_open(statues[i].tile) and every j in 0..i { statues[j].tile != statues[i].tile }
  }
}

internal fn after_bell(statues: [Statue], gallery: Gallery) -> List<Statue> {
  claim never panics except ["deep recursion"]
  claim terminates
  claim result.size == statues.size
  claim every i in 0..statues.size { obeys_bell(statues[i], result[i], gallery) }
  claim if stand_apart(statues, gallery.floor) { stand_apart(result, gallery.floor) }

  // An unseen statue with an empty tile ahead always steps onto it.
  claim every i in 0..statues.size {
    if not gallery.is_watched(statues[i].tile)
        and has_room_ahead(statues[i].tile, statues, gallery.floor) {
      result[i].pose == :crept
    }
  }

  statues.map(statue => respond(statue.tile, statues, gallery))
}

// A statue freezes exactly when its starting tile is watched, and only one that crept has moved.
pub spec fn obeys_bell(before: Statue, after: Statue, gallery: Gallery) -> Bool {
  after.pose != :waiting
    and (after.pose == :frozen) == gallery.is_watched(before.tile)
    and after.tile.x == before.tile.x
    and after.tile.y == before.tile.y - (if after.pose == :crept { 1 } else { 0 })
}

spec fn has_room_ahead(tile: Tile, statues: [Statue], floor: Floor) -> Bool {
  if tile.y == 0 { return false }
  ahead = Tile { x: tile.x, y: tile.y - 1 }
  floor.is_open(ahead) and every statue in statues { statue.tile != ahead }
}

fn respond(tile: Tile, statues: [Statue], gallery: Gallery) -> Statue {
  if gallery.is_watched(tile) { return Statue { tile, pose: :frozen } }
  if not can_creep(tile, statues, gallery) { return Statue { tile, pose: :bumped } }
  Statue { tile: Tile { x: tile.x, y: tile.y - 1 }, pose: :crept }
}

// The statues move together, so one can step onto a tile that another is leaving.
fn can_creep(tile: Tile, statues: [Statue], gallery: Gallery) -> Bool {
  decreases tile.y

  if tile.y == 0 or gallery.is_watched(tile) { return false }
  ahead = Tile { x: tile.x, y: tile.y - 1 }
  is_taken = statues.any(statue => statue.tile == ahead)
  gallery.floor.is_open(ahead) and (not is_taken or can_creep(ahead, statues, gallery))
}

// Whether two galleries have the same floor, and watch the same of these statues.
internal spec fn agree(statues: [Statue], a: Gallery, b: Gallery) -> Bool {
  a.floor == b.floor
    and every statue in statues { a.is_watched(statue.tile) == b.is_watched(statue.tile) }
}

// How the statues move says nothing about the tiles that they didn't start on.
internal proof fn the_bell_tells_no_more(statues: [Statue], a: Gallery, b: Gallery) {
  require agree(statues, a, b)
  claim after_bell(statues, a) == after_bell(statues, b)

  prove every statue in statues {
    can_creep(statue.tile, statues, a) == can_creep(statue.tile, statues, b)
  } by {
    creeps_alike(statue.tile, statues, a, b)
  }
}

proof fn creeps_alike(tile: Tile, statues: [Statue], a: Gallery, b: Gallery) {
  require agree(statues, a, b) and a.is_watched(tile) == b.is_watched(tile)
  claim can_creep(tile, statues, a) == can_creep(tile, statues, b)
  decreases tile.y

  if tile.y == 0 { return }
  ahead = Tile { x: tile.x, y: tile.y - 1 }
  if statues.any(statue => statue.tile == ahead) { creeps_alike(ahead, statues, a, b) }
}
