// What a ghost can see. Sight runs from the center of one tile to the center of another, and is
// worked out in whole numbers, so that rounding never decides whether a statue freezes.
import ./tile { Tile }

// A pillar is round, and its radius is this many eighths of a tile.
pub const pillar_eighths = 3

pub type Unit = Int where -1 <= it <= 1

// The rows go clockwise, and north is toward the door's wall.
pub table Gaze | dx: Unit | dy: Unit {
  north        | 0        | -1
  northeast    | 1        | -1
  east         | 1        | 0
  southeast    | 1        | 1
  south        | 0        | 1
  southwest    | -1       | 1
  west         | -1       | 0
  northwest    | -1       | -1
}

pub fn Gaze.is_diagonal(self) -> Bool { @dx != 0 and @dy != 0 }

pub data Ghost { tile: Tile, gaze: Gaze }

// A ghost faces a right-angled wedge, which includes both edges and the ghost's own tile at its
// tip.
pub fn Ghost.faces(self, target: Tile) -> Bool {
  (dx, dy) = (target.x - @tile.x, target.y - @tile.y)
  ahead = dx * @gaze.dx + dy * @gaze.dy
  aside = dx * @gaze.dy - dy * @gaze.dx
  aside.abs() <= ahead
}

// Whether the line between two tiles passes through this pillar.
pub fn blocks(pillar: Tile, from: Tile, to: Tile) -> Bool {
  (line_x, line_y) = (to.x - from.x, to.y - from.y)
  (pillar_x, pillar_y) = (pillar.x - from.x, pillar.y - from.y)
  length_squared = line_x * line_x + line_y * line_y

  // These are the pillar's distances along the line and away from it, times the line's length.
  along = pillar_x * line_x + pillar_y * line_y
  away = pillar_x * line_y - pillar_y * line_x
  0 < along < length_squared and 64 * away * away < pillar_eighths * pillar_eighths * length_squared
}

pub fn Ghost.sees(self, target: Tile, pillars: [Tile]) -> Bool {
  @faces(target) and not pillars.any(pillar => blocks(pillar, @tile, target))
}

pub fn is_seen(target: Tile, ghosts: [Ghost], pillars: [Tile]) -> Bool {
  claim result == any ghost in ghosts {
    ghost.faces(target) and every pillar in pillars { not blocks(pillar, ghost.tile, target) }
  }

  ghosts.any(ghost => ghost.sees(target, pillars))
}

// A line from the statue to the ghost is as clear as one from the ghost to the statue.
pub proof fn sight_runs_both_ways(pillar: Tile, a: Tile, b: Tile) {
  claim blocks(pillar, a, b) == blocks(pillar, b, a)
}

// Nothing can slip by unseen through the very tile where a ghost stands.
pub proof fn a_ghost_watches_its_own_tile(ghost: Ghost, pillars: [Tile]) {
  claim ghost.sees(ghost.tile, pillars)
}

// A ghost never sees a tile that's behind it, or level with its shoulders.
pub proof fn nothing_is_seen_from_behind(ghost: Ghost, target: Tile, pillars: [Tile]) {
  require target != ghost.tile
  require (target.x - ghost.tile.x) * ghost.gaze.dx + (target.y - ghost.tile.y) * ghost.gaze.dy <= 0
  claim not ghost.sees(target, pillars)
}
