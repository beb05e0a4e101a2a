import ./tile { Tile }

// Reads a tile's name, such as "C4".
pub fn at(name: Str) -> Tile {
  row = name[1..].to_int() else panic("a tile's name ends with its row")
  Tile { x: Int(name[0] - 'A'), y: row - 1 }
}

pub fn tiles(names: Str) -> List<Tile> { names.words().list().map(name => at(name)) }
