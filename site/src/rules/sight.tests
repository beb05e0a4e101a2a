import math { tau }
import ./helpers { at, tiles }

// Draws the top left of a floor, with an x on each tile that the ghost sees.
fn sketch(ghost: Ghost, pillars: [Tile]) -> List<Text> {
  List.filled_by(5, y => {
    var row = ""
    for x in 0..7 {
      spot = Tile { x, y }
      row.add(if pillars.has(spot) { "O" } else if ghost.sees(spot, pillars) { "x" } else { "." })
    }

    row
  })
}

test "a ghost sees a wedge, and a pillar casts a shadow that widens" {
  expect sketch(Ghost { tile: at("A3"), gaze: :east }, tiles("C3")).join("\n") == """
    ..xxxxx
    .xxxxx.
    xxO....
    .xxxxx.
    ..xxxxx
    """
}

test "a diagonal gaze covers a corner, and a pillar behind the ghost hides nothing" {
  expect sketch(Ghost { tile: at("C2"), gaze: :southeast }, tiles("B1 D3")).join("\n") == """
    .O.....
    ..xxxxx
    ..xOxxx
    ..xx..x
    ..xx...
    """
}

const all_tiles = List.filled_by(11 * 11, i => Tile { x: i % 11, y: i / 11 })

test "a wedge reaches 45 degrees to each side" {
  ghost = Ghost { tile: each(all_tiles), gaze: each(Gaze.all) }
  for target in all_tiles.filter(spot => spot != ghost.tile) {
    bearing = F64(target.x - ghost.tile.x).atan2(F64(ghost.tile.y - target.y))
    turn = bearing - F64(Int(ghost.gaze)) * tau / 8.0
    expect ghost.faces(target) == (turn.cos() > (tau / 8.0).cos() - 1e-9)
  }
}

// A slow model, which walks the line in tiny steps and feels for the pillar.
fn bumps_into(pillar: Tile, from: Tile, to: Tile) -> Bool {
  for step in 0..=1000 {
    part = F64(step) / 1000.0
    x = F64(from.x - pillar.x) + part * F64(to.x - from.x)
    y = F64(from.y - pillar.y) + part * F64(to.y - from.y)
    if x * x + y * y < 0.375 * 0.375 { return true }
  }

  false
}

test "a pillar blocks just the lines that run into it" (from: Tile, pillar: Tile) {
  for x in 0..11 {
    for y in 0..11 {
      to = Tile { x, y }
      if pillar == from or pillar == to { continue }
      expect blocks(pillar, from, to) == bumps_into(pillar, from, to)
    }
  }
}
