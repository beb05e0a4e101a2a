import ./floor { Floor }
import ./gallery { Gallery }
import ./game { Game }
import ./sight { Gaze, Ghost }
import ./tile { Tile }
import ./verdict { Truth }

// Saves in one piece, from the first and the last versions of the page that wrote them.
pub const first_version_save: Str = embed "../first_version_save.json"
pub const one_piece_save: Str = embed "../one_piece_save.json"

// Reads a tile's name, such as "C4".
pub fn at(name: Str) -> Tile {
  row = name[1..].to_int() else panic("a tile's name ends with its row")
  Tile { x: Int(name[0] - 'A'), y: row - 1 }
}

pub fn tiles(names: Str) -> List<Tile> { names.words().list().map(name => at(name)) }

pub fn ghost_at(name: Str, gaze: Gaze) -> Ghost { Ghost { tile: at(name), gaze } }

pub fn small_floor(pillars: Str) -> Floor {
  Floor { columns: 5, rows: 5, pillars: tiles(pillars), entrance: at("E5"), door: at("E1") }
}

// The ghost on B3 looks east, and watches each tile that has an x.
//
//       A B C D E
//     1 . . . x x
//     2 . . x x x
//     3 . x x O .
//     4 . . x x x
//     5 . . . x x
pub fn small_gallery() -> Gallery {
  floor = Floor { ..small_floor("D3"), entrance: at("C5"), door: at("C1") }
  Gallery.haunted_by([ghost_at("B3", :east)], floor) else panic("there's a way behind the ghost")
}

// The first gallery that a player sees. Its ghost is on F4 and looks west. The entrance is E6, and
// the door is at D1.
//
//       A B C D E F G
//     1 . . . . . . .
//     2 . x . . . . .
//     3 x . O x O . .
//     4 x x x x x x .
//     5 . O x x x O .
//     6 x x x x . . .
pub fn vestibule() -> Game { Game(:vestibule, 1) }

// The truth of a game that isn't over, for the tests outside this folder.
pub fn peek(visit: Game) -> Truth {
  Truth { ghosts: visit.gallery.ghosts, safe_route: visit.gallery.safe_route }
}

// Tests each group of tiles in turn, as in "A1 B1, C1 D1", with a bell for each group.
pub fn tested(start: Game, groups: Str) -> Game {
  var visit = copy start
  for group in groups.split(',') {
    visit.gather_statues()
    for spot in tiles(group) { visit.set_out(spot) }
    visit.ring()
  }

  visit
}
