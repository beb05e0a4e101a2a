// The part of a gallery that the player can see, and the ways across it.
import ./tile { Tile, grid, max_side }

pub type Side = Int where 1 <= it <= max_side

// `entrance` is where the led statue waits, and `door` is the tile just in front of the door.
pub data Floor { columns: Side, rows: Side, pillars: List<Tile>, entrance: Tile, door: Tile }

pub fn Floor.contains(self, tile: Tile) -> Bool { tile.x < @columns and tile.y < @rows }

pub fn Floor.is_open(self, tile: Tile) -> Bool {
  claim result
    == (tile.x < @columns and tile.y < @rows and every pillar in @pillars { pillar != tile })

  @contains(tile) and not @pillars.has(tile)
}

// Every tile, in reading order.
pub fn Floor.tiles(self) -> List<Tile> {
  claim every tile: Tile { result.has(tile) == @contains(tile) }

  grid(@columns, @rows)
}

pub fn Floor.open_tiles(self) -> List<Tile> {
  claim every tile: Tile { result.has(tile) == @is_open(tile) }

  @tiles().filter(tile => @is_open(tile))
}

// A path starts at the entrance, and goes a step at a time over open tiles.
pub fn Floor.is_path(self, path: [Tile]) -> Bool {
  claim result
    == (path.first() == @entrance
      and (every tile in path { @is_open(tile) })
      and (every i in 1..path.size { path[i - 1].steps_to(path[i]) == 1 }))

  for i in 1..path.size {
    if path[i - 1].steps_to(path[i]) != 1 { return false }
  }

  path.first() == @entrance and path.all(tile => @is_open(tile))
}

// A route is a path that gets to the door.
pub fn Floor.is_route(self, path: [Tile]) -> Bool {
  claim result == (@is_path(path) and path[path.size - 1] == @door)

  @is_path(path) and path.last() == @door
}

// A shortest way between two tiles that keeps to the allowed ones. It includes both ends.
pub fn Floor.find_way(self, from: Tile, to: Tile, is_allowed: fn(Tile) -> Bool) -> List<Tile>? {
  // The search spreads out from `to`, so that each tile learns which one comes after it.
  var next_tiles = Map<Tile, Tile>(), queue = Deque<(Tile, Tile)>()
  queue.push_back((to, to))
  while not next_tiles.has(from) {
    (tile, next) = try queue.pop_front()
    if next_tiles.has(tile) or not @is_open(tile) or not is_allowed(tile) { continue }
    next_tiles[tile] = next
    for neighbor in tile.neighbors() { queue.push_back((neighbor, tile)) }
  }

  var way: List<Tile> = [from], here = from
  while here != to {
    here = next_tiles.get(here) else panic("the search passed through every tile on the way")
    way.push(here)
  }

  way
}
