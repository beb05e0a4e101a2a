// The squares of a gallery's floor. A1 is at the top left, along the wall that has the door.

const column_letters: List<Text> = ["A", "B", "C", "D", "E", "F", "G", "H", "I", "J", "K"]

pub const max_side = 11

pub type Coordinate = Int where 0 <= it < max_side
pub data Tile { x: Coordinate, y: Coordinate }

pub fn Tile.at(x: Int, y: Int) -> Tile? {
  Tile { x: try Coordinate.of(x), y: try Coordinate.of(y) }
}

pub fn column_letter(x: Coordinate) -> Text { column_letters[x] }

pub fn Tile.name(self) -> Text { "{column_letter(@x)}{@y + 1}" }

// Steps are taken along rows and columns, and never diagonally.
pub fn Tile.steps_to(self, other: Tile) -> Int {
  claim (result == 1) == ((other.x - @x, other.y - @y) is (0, 1) | (0, -1) | (1, 0) | (-1, 0))

  (other.x - @x).abs() + (other.y - @y).abs()
}

pub fn Tile.neighbors(self) -> List<Tile> {
  [(0, -1), (-1, 0), (1, 0), (0, 1)].filter_map(((dx, dy)) => Tile.at(@x + dx, @y + dy))
}
