import ./helpers { ghost_at, tiles }
import ./sight { Gaze }

// Three tiles to stand on and three gazes, so that suspects often want the same tile.
type Few = Int where 0 <= it < 3
data Sketch { column: Few, gaze: Few, sights: u8 }

// A tile for each bit. They're at the two ends of each of a TileSet's words.
fn tiles_for(bits: u8) -> List<Tile> {
  var chosen = List<Tile>()
  for i, spot in tiles("A1 J3 K3 I6 J6 H9 I9 K11") {
    if ((bits >> i) & 1) == 1 { chosen.push(spot) }
  }

  chosen
}

// A slow model, which tries each suspect in and out of the team.
fn has_team(suspects: [Suspect], wanted: [Tile], size: Int) -> Bool {
  if size == 0 { return wanted.is_empty() }
  first = suspects.first() else return false
  elsewhere = suspects.filter(it => it.ghost.tile != first.ghost.tile)
  has_team(elsewhere, wanted.filter(tile => not first.seen.has(tile)), size - 1)
    or has_team(suspects[1..], wanted, size)
}

test "a team is found just when there is one" (sketches: List<Sketch>, bits: u8) {
  suspects = sketches.map(it => Suspect {
    ghost: Ghost { tile: Tile { x: it.column, y: 0 }, gaze: Gaze.all[it.gaze] },
    seen: TileSet.of(tiles_for(it.sights)),
  })

  for size in 0..=4 {
    expect (find_team(suspects, tiles_for(bits), size) is not none)
      == has_team(suspects, tiles_for(bits), size)
  }
}

test "two suspects can't share a tile, even if one that sees less has to stand in" {
  east = Suspect { ghost: ghost_at("C1", :east), seen: TileSet.of(tiles("C1 D1 E1")) }
  west = Suspect { ghost: ghost_at("C1", :west), seen: TileSet.of(tiles("A1 B1 C1")) }
  lesser = Suspect { ghost: ghost_at("B1", :west), seen: TileSet.of(tiles("A1 B1")) }
  expect find_team([east, west], tiles("A1 C1 E1"), 2) is none
  team = find_team([east, west, lesser], tiles("A1 C1 E1"), 2) else []
  expect Set.of(team) == Set.of([east, lesser])
}
