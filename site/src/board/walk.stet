// The path that the player draws, and the gilded statue that walks it.
import ../play
import ../rules/theory
import ../rules/verdict
import ./figures { Angel }
import ./layout { place, tile_size }

pub view Trail() {
  live points = play.game.path.map(tile => "{tile.x * tile_size},{tile.y * tile_size}")

  <circle class="entrance" transform={place(play.game.gallery.floor.entrance)} r="36"/>
  <polyline class="trail" points={@points.join(" ")}/>
  if play.stage != :planning { return }
  if play.game.path.last() is some(end) {
    <circle class="trail-end" transform={place(end)} r="11"/>
  }
  for tile in theory.risky_steps(play.game) key tile.name() {
    <circle class="risky" transform={place(tile)} r="17"/>
  }
}

pub view LedStatue() {
  live tile = play.game.path[play.step]
  live is_caught = play.stage == :revealed and not verdict.has_escaped(play.game)

  <g
    class="led"
    class.walking={play.stage == :walking}
    class.escaped={play.stage == :revealed and not @is_caught}
    style.--x="{@tile.x * tile_size}px"
    style.--y="{@tile.y * tile_size}px"
  >
    <g class="motion">
      <Angel pose={if @is_caught { :frozen } else { :waiting }} is_gilded={true}/>
    </g>
  </g>
}

// A line from each ghost that caught the statue.
pub view Stares() {
  live gallery = play.game.gallery
  live tile = play.game.path[play.step]

  for ghost in @gallery.ghosts.filter(it => it.sees(@tile, @gallery.floor.pillars))
      key ghost.tile.name() {
    <line
      class="stare"
      x1={ghost.tile.x * tile_size}
      y1={ghost.tile.y * tile_size}
      x2={@tile.x * tile_size}
      y2={@tile.y * tile_size}
    />
  }
}
