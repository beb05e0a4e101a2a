// The path that the player draws, and the gilded statue that walks it.
import ../play/play
import ../play/walk
import ../rules/sight { Ghost }
import ../rules/theory
import ../rules/tile { Tile }
import ./figures { Angel, RiskRing }
import ./layout { place, tile_size }

pub view Trail() {
  live path = play.game.path

  <circle class="entrance" transform={place(play.game.gallery.floor.entrance)} r="36"/>
  if walk.is_caught and walk.truth is some(truth) {
    <polyline class="safe-route" points={points(truth.safe_route)}/>
    <polyline class="trail fatal" points={points(@path[..=walk.step])}/>
  } else {
    <polyline class="trail" points={points(@path)}/>
  }
  if walk.stage == :planning and @path.last() is some(end) {
    <circle class="trail-end" transform={place(end)} r="11"/>
  }
}

fn points(path: [Tile]) -> Text {
  path.map(tile => "{tile.x * tile_size},{tile.y * tile_size}").join(" ")
}

pub view RiskySteps() {
  for tile in theory.risky_steps(play.game) key tile.name() {
    <g class="risky" transform={place(tile)}><RiskRing/></g>
  }
}

pub view LedStatue() {
  live tile = play.game.path[walk.step]

  <g
    class="led"
    class.walking={walk.stage == :walking}
    class.escaped={walk.stage == :revealed and not walk.is_caught}
    style.--x="{@tile.x * tile_size}px"
    style.--y="{@tile.y * tile_size}px"
  >
    <g class="motion">
      <Angel pose={if walk.is_caught { :frozen } else { :waiting }} is_gilded={true}/>
    </g>
  </g>
}

// A line from each ghost that caught the statue.
pub view Stares(ghosts: [Ghost]) {
  live pillars = play.game.gallery.floor.pillars
  live tile = play.game.path[walk.step]

  for ghost in ghosts.filter(it => it.sees(@tile, @pillars)) key ghost.tile.name() {
    <line
      class="stare"
      x1={ghost.tile.x * tile_size}
      y1={ghost.tile.y * tile_size}
      x2={@tile.x * tile_size}
      y2={@tile.y * tile_size}
    />
  }
}
