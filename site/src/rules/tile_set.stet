// A set of tiles, as a bit for each, so that two can be compared in a few steps.
import ./tile { Tile, max_side }

// JavaScript is slow with wider words, and copies an array where it would share a record.
pub type TileSet { a: u32 = 0, b: u32 = 0, c: u32 = 0, d: u32 = 0 }
  // The last word has bits to spare, which stand for no tile.
  claim @d < 1 << (max_side * max_side - 96)

type Position = Int where 0 <= it < max_side * max_side

fn position(tile: Tile) -> Position { tile.y * max_side + tile.x }

pub fn TileSet.of(tiles: [Tile]) -> TileSet {
  claim every tile: Tile { result.has(tile) == tiles.has(tile) }

  var set = TileSet {}
  for tile in tiles { set = set.plus(position(tile)) }
  set
}

fn TileSet.plus(self, at: Position) -> TileSet {
  bit = u32(1) << (at & 31)
  match at >> 5 {
    0 => TileSet { ..self, a: @a | bit }
    1 => TileSet { ..self, b: @b | bit }
    2 => TileSet { ..self, c: @c | bit }
    else => TileSet { ..self, d: @d | bit }
  }
}

fn TileSet.has_bit(self, at: Position) -> Bool {
  word = match at >> 5 {
    0 => @a
    1 => @b
    2 => @c
    else => @d
  }

  ((word >> (at & 31)) & 1) == 1
}

pub fn TileSet.has(self, tile: Tile) -> Bool { @has_bit(position(tile)) }

// Whether this set has every tile that both of the others have.
pub fn TileSet.includes(self, other: TileSet, among: TileSet) -> Bool {
  claim if result {
    every tile: Tile {
      if other.has(tile) and among.has(tile) { @has(tile) }
    }
  }

  (other.a & among.a & ~@a) == 0
    and (other.b & among.b & ~@b) == 0
    and (other.c & among.c & ~@c) == 0
    and (other.d & among.d & ~@d) == 0
}

// Whether each of this set's tiles is in one of the others.
pub fn TileSet.is_within(self, one: TileSet, other: TileSet) -> Bool {
  claim result == every tile: Tile {
    if @has(tile) { one.has(tile) or other.has(tile) }
  }

  stray = TileSet {
    a: @a & ~(one.a | other.a),
    b: @b & ~(one.b | other.b),
    c: @c & ~(one.c | other.c),
    d: @d & ~(one.d | other.d),
  }

  stray.is_empty()
}

fn TileSet.is_empty(self) -> Bool {
  claim result == every tile: Tile { not @has(tile) }

  prove every at: Position {
    @has_bit(at) == @has(Tile { x: at % max_side, y: at / max_side })
  }

  prove @a == 0 or @has_bit(@a.trailing_zeros())
  prove @b == 0 or @has_bit(32 + @b.trailing_zeros())
  prove @c == 0 or @has_bit(64 + @c.trailing_zeros())
  prove @d == 0 or @has_bit(96 + @d.trailing_zeros())
  (@a | @b | @c | @d) == 0
}
