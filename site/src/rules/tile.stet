// The squares of a gallery's floor. A1 is at the top left, along the wall that has the door.

const column_letters: List<Text> = ["A", "B", "C", "D", "E", "F", "G", "H", "I", "J", "K"]

pub const max_side = 11

pub type Coordinate = Int where 0 <= it < max_side
pub data Tile { x: Coordinate, y: Coordinate }

pub fn Tile.at(x: Int, y: Int) -> Tile? {
  Tile { x: try Coordinate.of(x), y: try Coordinate.of(y) }
}

// The tiles of a rectangle that has A1 at its corner, in reading order.
pub fn grid(columns: Int, rows: Int) -> List<Tile> {
  proved require 1 <= columns <= max_side and 1 <= rows <= max_side
  claim every tile: Tile { result.has(tile) == (tile.x < columns and tile.y < rows) }

  tiles = List.filled_by(columns * rows, i => Tile { x: i % columns, y: i / columns })
  prove every tile: Tile {
    if tile.x < columns and tile.y < rows { tiles.has(tile) }
  } by {
    prove tiles[tile.y * columns + tile.x] == tile
  }

  tiles
}

// A key that sorts tiles row by row from the door's wall, and left to right.
pub fn Tile.reading_order(self) -> (Int, Int) { (@y, @x) }

pub fn column_letter(x: Coordinate) -> Text { column_letters[x] }

pub fn Tile.name(self) -> Text { "{column_letter(@x)}{@y + 1}" }

// Steps are taken along rows and columns, and never diagonally.
pub fn Tile.steps_to(self, other: Tile) -> Int {
  claim (result == 1) == ((other.x - @x, other.y - @y) is (0, 1) | (0, -1) | (1, 0) | (-1, 0))

  (other.x - @x).abs() + (other.y - @y).abs()
}

pub fn Tile.neighbors(self) -> List<Tile> {
  [(0, -1), (-1, 0), (1, 0), (0, 1)].filter_map(((dx, dy)) => Tile.at(@x + dx, @y + dy))
}
