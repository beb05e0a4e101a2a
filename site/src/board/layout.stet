// Where things go in the picture. The origin is the center of the tile A1.
import ../rules/floor { Floor }
import ../rules/tile { Tile }

pub const tile_size = 100

const left = -95
const top = -185
const margin = 45

pub fn width(floor: Floor) -> Int { floor.columns * tile_size + 2 * margin }

pub fn height(floor: Floor) -> Int { floor.rows * tile_size - tile_size / 2 - top + margin }

pub fn view_box(floor: Floor) -> Text { "{left} {top} {width(floor)} {height(floor)}" }

// Figures are drawn at the origin, and this transform moves one to its tile.
pub fn place(tile: Tile) -> Text { "translate({tile.x * tile_size} {tile.y * tile_size})" }
