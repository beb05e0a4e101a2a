// Makes a gallery from a room's recipe and a seed, by drawing them at random until one is good.
import random { Rng }
import ./deduction
import ./floor { Floor }
import ./gallery { Gallery }
import ./room { Room }
import ./sight { Ghost }
import ./tile { Tile }

// Each ghost watches at least this many tiles that no other does, so that it leaves a trace.
const least_own_tiles = 4
const tries_for_each_ghost = 80

// Each of the first few ghosts has to watch part of what was the safe route, which makes it wind.
// Later ones are let off, since so little floor is left that nearly all of them would close it.
const route_cutters = 3

pub fn build(room: Room, seed: Int) -> Gallery {
  claim result.ghosts.size == room.ghosts

  // A mark only turns to the room's gazes, so a ghost with another could never be found.
  claim keeps_to_gazes(result, room)
  claim deduction.is_fair(result)
  claim result.safe_route.size - 1 > result.floor.entrance.steps_to(result.floor.door)

  var rng = random.stream(seed, Int(room))
  loop {
    gallery = haunt(draw_floor(room, edit rng), room, edit rng) else continue
    if needs_detour(gallery) and deduction.has_one_answer(gallery) { return gallery }
  }
}

pub spec fn keeps_to_gazes(gallery: Gallery, room: Room) -> Bool {
  every ghost in gallery.ghosts { room.gazes().has(ghost.gaze) }
}

// Pillars stand in mirrored pairs, as an architect would have them, and never touch each other.
fn draw_floor(room: Room, edit rng: Rng) -> Floor {
  (columns, rows) = room.size
  entrance = Tile { x: rng.between(1, columns - 2), y: rows - 1 }
  door = Tile { x: rng.between(1, columns - 2), y: 0 }
  var floor = Floor { columns, rows, pillars: [], entrance, door }

  var spots = floor.tiles().filter(tile => 0 < tile.x < columns / 2 and 0 < tile.y < rows - 1)
  rng.shuffle(edit spots)
  for spot in spots {
    if floor.pillars.size >= room.pillars { break }
    if floor.pillars.any(pillar => touch(pillar, spot)) { continue }
    floor.pillars.extend([spot, Tile { x: columns - 1 - spot.x, y: spot.y }])
  }

  floor
}

fn touch(a: Tile, b: Tile) -> Bool { (a.x - b.x).abs() <= 1 and (a.y - b.y).abs() <= 1 }

fn haunt(floor: Floor, room: Room, edit rng: Rng) -> Gallery? {
  claim if result is some(haunted) { haunted.ghosts.size == room.ghosts }
  claim if result is some(haunted) { keeps_to_gazes(haunted, room) }

  var gallery = try Gallery.haunted_by([], floor)
  for _ in 0..room.ghosts { gallery = try add_ghost(gallery, room, edit rng) }
  gallery
}

fn add_ghost(gallery: Gallery, room: Room, edit rng: Rng) -> Gallery? {
  claim if result is some(haunted) { haunted.ghosts.size == gallery.ghosts.size + 1 }
  claim if result is some(haunted) and keeps_to_gazes(gallery, room) {
    keeps_to_gazes(haunted, room)
  }

  floor = gallery.floor
  (tiles, gazes) = (floor.open_tiles(), room.gazes())
  for _ in 0..tries_for_each_ghost {
    ghost = Ghost { tile: try rng.choice(tiles), gaze: try rng.choice(gazes) }
    cut = gallery.safe_route.filter(tile => ghost.sees(tile, floor.pillars))
    if cut.is_empty() and gallery.ghosts.size < route_cutters { continue }
    if cut.has(floor.entrance) or cut.has(floor.door) { continue }
    next = Gallery.haunted_by(copy gallery.ghosts + [ghost], floor) else continue
    if next.ghosts.all(other => count_own_tiles(other, next) >= least_own_tiles) { return next }
  }

  none
}

fn count_own_tiles(ghost: Ghost, gallery: Gallery) -> Int {
  others = gallery.ghosts.filter(other => other != ghost)
  pillars = gallery.floor.pillars
  tiles = gallery.floor.open_tiles()
  tiles.count(tile => ghost.sees(tile, pillars) and not sight.is_seen(tile, others, pillars))
}

// Whether heading straight for the door is sure to fail.
fn needs_detour(gallery: Gallery) -> Bool {
  gallery.safe_route.size - 1 > gallery.floor.entrance.steps_to(gallery.floor.door)
}
