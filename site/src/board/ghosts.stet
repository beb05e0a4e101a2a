// Ghosts and their beams. The player's marks and the real ghosts differ only in their colors.
import ../rules/floor { Floor }
import ../rules/sight { Gaze, Ghost }
import ./beam
import ./layout { place, tile_size }

pub view Beam(ghost: Ghost, floor: Floor, is_real: Bool = false, is_current: Bool = false) {
  live points = beam.outline(ghost, floor).map(point => "{pixels(point.x)},{pixels(point.y)}")

  <polygon
    class="beam"
    class.real={is_real}
    class.chosen={is_current}
    transform={place(ghost.tile)}
    points={@points.join(" ")}
  />
}

fn pixels(tiles: F64) -> Text { (tiles * F64(tile_size)).to_fixed(1) }

pub view Specter(gaze: Gaze, is_real: Bool = false) {
  <g class="specter looks-{gaze.name}" class.real={is_real}>
    <path
      class="arrow"
      transform="rotate({Int(gaze) * 45})"
      d="M -11 -41 L 0 -57 L 11 -41 L 0 -45 Z"
    />
    <g class="hovering">
      <path
        class="sheet"
        d="M -25 -8 a 25 26 0 0 1 50 0 q 0 22 4 38 q -8 3 -14 -6 q -7 14 -15 1 q -8 13 -15 -1 q -6 9 -14 6 q 4 -16 4 -38 Z"
      />
      for x in [-10, 10] {
        <ellipse class="white" cx={x + gaze.dx * 3} cy={gaze.dy * 3 - 8} rx="8" ry="9.5"/>
        <circle class="pupil" cx={x + gaze.dx * 6} cy={gaze.dy * 7 - 8} r="4.5"/>
      }
    </g>
  </g>
}
