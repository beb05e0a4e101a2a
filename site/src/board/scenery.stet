// The parts of the picture that never move: the walls, the floor, the door and the pillars.
import ../rules/floor { Floor }
import ../rules/tile { Tile, column_letter }
import ./layout { place, tile_size }

pub view Hall(floor: Floor) {
  live width = floor.columns * tile_size
  live depth = floor.rows * tile_size

  <Paints/>
  <rect class="wall" x="-50" y="-185" width={@width} height="135"/>
  <path class="molding" d="M -50 -176 h {@width} M -50 -56 h {@width}"/>
  <rect fill="url(#checkers)" x="-50" y="-50" width={@width} height={@depth}/>
  <rect class="floor-edge" fill="url(#gloom)" x="-50" y="-50" width={@width} height={@depth}/>
  for x in 0..floor.columns {
    <g transform={place(Tile { x, y: 0 })}>
      if x == floor.door.x { <Door/> } else if x % 2 == 1 { <ArchedWindow/> } else { <Portrait/> }
      <text class="coordinate" y={@depth - 27}>{column_letter(x)}</text>
    </g>
  }
  for y in 0..floor.rows {
    <text class="coordinate" x="-73" y={y * tile_size}>"{y + 1}"</text>
  }
}

view Paints() {
  <defs>
    <pattern id="checkers" x="-50" y="-50" width="200" height="200" patternUnits="userSpaceOnUse">
      <rect class="dark-tiles" width="200" height="200"/>
      <path class="light-tiles" d="M 0 0 h 100 v 200 h 100 v -100 h -200 Z"/>
      <path class="vein" d="M 8 70 q 25 -8 34 -30 t 44 -28 M 112 186 q 30 -4 40 -32 t 40 -24"/>
      <path class="vein" d="M 120 12 q 8 34 36 44 t 30 36 M 14 124 q 30 8 38 34 t 36 30"/>
      <path class="grout" d="M 0 0 h 200 v 200 h -200 Z M 100 0 v 200 M 0 100 h 200"/>
    </pattern>
    <radialGradient id="gloom" cy="0.3" r="0.9">
      <stop offset="0.3" stop-color="#090a18" stop-opacity="0"/>
      <stop offset="1" stop-color="#090a18" stop-opacity="0.55"/>
    </radialGradient>
    <linearGradient id="doorlight" x2="0" y2="1">
      <stop offset="0" stop-color="#f3c566" stop-opacity="0.65"/>
      <stop offset="1" stop-color="#f3c566" stop-opacity="0"/>
    </linearGradient>
    <linearGradient id="doorway" x2="0" y2="1">
      <stop offset="0" stop-color="#e09a3a"/>
      <stop offset="1" stop-color="#fff0c2"/>
    </linearGradient>
    <radialGradient id="guessed-beam" gradientUnits="userSpaceOnUse" cx="0" cy="0" r="700">
      <stop offset="0" stop-color="#c3a2ff" stop-opacity="0.42"/>
      <stop offset="1" stop-color="#a273ff" stop-opacity="0.14"/>
    </radialGradient>
    <radialGradient id="real-beam" gradientUnits="userSpaceOnUse" cx="0" cy="0" r="700">
      <stop offset="0" stop-color="#8fe3ff" stop-opacity="0.5"/>
      <stop offset="1" stop-color="#5cc4ff" stop-opacity="0.14"/>
    </radialGradient>
    <linearGradient id="stone">
      <stop offset="0" stop-color="#6d7299"/>
      <stop offset="0.35" stop-color="#a3a7c6"/>
      <stop offset="1" stop-color="#494d73"/>
    </linearGradient>
  </defs>
}

view Door() {
  <path class="door-frame" fill="url(#doorway)" d="M -35 -50 v -76 a 35 35 0 0 1 70 0 v 76"/>
  <path class="door-leaf" d="M -31 -50 v -76 q 1 -18 17 -27 v 93 Z"/>
  <path fill="url(#doorlight)" d="M -32 -50 h 64 l 18 100 h -100 Z"/>
}

view ArchedWindow() {
  <path class="pane" d="M -22 -76 v -58 a 22 22 0 0 1 44 0 v 58 Z"/>
  <path class="mullions" d="M 0 -156 v 80 M -22 -130 h 44 M -22 -103 h 44"/>
}

view Portrait() {
  <ellipse class="portrait" cy="-116" rx="20" ry="26"/>
  <path class="sitter" d="M -12 -99 q 1 -12 8 -14 a 8 9 0 1 1 8 0 q 7 2 8 14 q -12 11 -24 0 Z"/>
}

// The round plinth is exactly as wide as the circle that blocks sight.
pub view Pillar(tile: Tile) {
  <g class="pillar" transform={place(tile)}>
    <circle class="plinth" r="37.5"/>
    <path fill="url(#stone)" d="M -30 8 v 8 a 30 14 0 0 0 60 0 v -8 Z"/>
    <ellipse class="ledge" cy="8" rx="30" ry="14"/>
    <path fill="url(#stone)" d="M -21 -46 l -2 52 a 23 10 0 0 0 46 0 l -2 -52 Z"/>
    <path class="flutes" d="M -14 -36 l -1 47 M -5 -34 v 48 M 5 -34 v 48 M 14 -36 l 1 47"/>
    <path fill="url(#stone)" d="M -29 -53 v 8 a 29 12 0 0 0 58 0 v -8 Z"/>
    <ellipse class="ledge" cy="-53" rx="29" ry="12"/>
  </g>
}
