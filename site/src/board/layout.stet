// Where things go in the picture. The origin is the center of the tile A1.
import ../rules/floor { Floor }
import ../rules/tile { Tile }

pub const tile_size = 100

const left = -95
const top = -185
const margin = 45

pub fn width(floor: Floor) -> Int { floor.columns * tile_size + 2 * margin }

pub fn height(floor: Floor) -> Int { floor.rows * tile_size - tile_size / 2 - top + margin }

pub fn view_box(floor: Floor) -> Text { "{left} {top} {width(floor)} {height(floor)}" }

// Figures are drawn at the origin, and this transform moves one to its tile.
pub fn place(tile: Tile) -> Text { "translate({tile.x * tile_size} {tile.y * tile_size})" }

// The tile at a point, which is given as fractions of the picture's width and height.
pub fn tile_at(floor: Floor, across: F64, down: F64) -> Tile? {
  x = (F64(left) + across * F64(width(floor))) / F64(tile_size)
  y = (F64(top) + down * F64(height(floor))) / F64(tile_size)
  tile = try Tile.at(try x.round().to_int(), try y.round().to_int())
  if floor.contains(tile) { tile } else { none }
}
