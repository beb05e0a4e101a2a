// The shape of the light that shows a ghost's sight, with a shadow cut out behind each pillar.
// It's only for drawing, and rules/sight.stet decides what's seen.
import math { tau }
import ../rules/floor { Floor }
import ../rules/sight { Ghost, pillar_eighths }

const pillar_radius = F64(pillar_eighths) / 8.0

// A ray is cast this little to each side of a shadow's edge, which makes that edge sharp.
const hair = 0.00001
const half_wedge = tau / 8.0 + hair

// A point, in tiles from the ghost.
pub data Offset { x: F64, y: F64 }

pub fn outline(ghost: Ghost, floor: Floor) -> List<Offset> {
  heading = F64(ghost.gaze.dy).atan2(F64(ghost.gaze.dx))
  pillars = floor.pillars.map(pillar => offset(ghost, F64(pillar.x), F64(pillar.y)))
  near = offset(ghost, -0.5, -0.5)
  far = offset(ghost, F64(floor.columns) - 0.5, F64(floor.rows) - 0.5)

  // The outline only bends at the floor's corners and at the edges of shadows.
  corners = [near, far, Offset { x: near.x, y: far.y }, Offset { x: far.x, y: near.y }]
  angles = corners.map(corner => corner.y.atan2(corner.x)) + pillars.flat_map(grazing_angles)
  turns = angles.map(angle => wrap(angle - heading)).filter(turn => turn.abs() < half_wedge)

  var points: List<Offset> = [Offset { x: 0.0, y: 0.0 }]
  for turn in (turns + [-half_wedge, half_wedge]).sorted() {
    ray = Offset { x: (heading + turn).cos(), y: (heading + turn).sin() }
    to_wall = min(distance_to_wall(ray.x, near.x, far.x), distance_to_wall(ray.y, near.y, far.y))
    reach = pillars.filter_map(pillar => distance_to_pillar(ray, pillar)).min() else to_wall
    points.push(Offset { x: ray.x * reach, y: ray.y * reach })
  }

  points
}

fn offset(ghost: Ghost, x: F64, y: F64) -> Offset {
  Offset { x: x - F64(ghost.tile.x), y: y - F64(ghost.tile.y) }
}

// The same direction, within half a turn of zero.
fn wrap(angle: F64) -> F64 { angle - (angle / tau).round() * tau }

fn grazing_angles(pillar: Offset) -> List<F64> {
  middle = pillar.y.atan2(pillar.x)
  spread = (pillar_radius / pillar.x.hypot(pillar.y)).asin()
  [middle - spread - hair, middle - spread + hair, middle + spread - hair, middle + spread + hair]
}

fn distance_to_wall(pace: F64, near: F64, far: F64) -> F64 {
  (if pace < 0.0 { -near } else { far }) / max(pace.abs(), hair)
}

fn distance_to_pillar(ray: Offset, pillar: Offset) -> F64? {
  along = pillar.x * ray.x + pillar.y * ray.y
  away = pillar.x * ray.y - pillar.y * ray.x
  if along > 0.0 and away.abs() < pillar_radius { along } else { none }
}
