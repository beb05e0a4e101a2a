import ../rules/tile { Tile }

// A point is inside if a line from it to the right crosses the outline an odd number of times.
fn encloses(points: [Offset], spot: Offset) -> Bool {
  var is_inside = false
  for i, a in points {
    b = points[(i + 1) % points.size]
    if (a.y > spot.y) == (b.y > spot.y) { continue }
    if spot.x < a.x + (spot.y - a.y) / (b.y - a.y) * (b.x - a.x) { is_inside = not is_inside }
  }

  is_inside
}

test "the light falls on the center of just the tiles that are seen" (
  ghost: Ghost,
  spots: List<Tile>,
) {
  pillars = spots.filter(spot => spot != ghost.tile)
  plan = Floor { columns: 11, rows: 11, pillars, entrance: ghost.tile, door: ghost.tile }
  points = outline(ghost, plan)
  for spot in plan.open_tiles().filter(spot => spot != ghost.tile) {
    expect encloses(points, offset(ghost, F64(spot.x), F64(spot.y))) == ghost.sees(spot, pillars)
  }

  for point in points {
    expect -0.501 < point.x + F64(ghost.tile.x) < 10.501
    expect -0.501 < point.y + F64(ghost.tile.y) < 10.501
  }
}
