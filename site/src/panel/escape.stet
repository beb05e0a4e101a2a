// The controls for leading the gilded statue to the door.
import icons { Icon }
import ../play/answers
import ../play/moves
import ../play/play
import ../play/walk
import ../rules/game { Game }
import ../rules/theory
import ../rules/tile { Tile }

pub view EscapeControls() {
  <button class="primary large" disabled={not play.game.can_set_off()} on.click={walk.set_off()}>
    <Icon name={icons.footprints}/>"Set off for the door"
  </button>
  <p role="status">{report(play.game, answers.tiles_that_may_be_watched)}</p>
  <button
    class="small"
    disabled={play.game.path.size == 1}
    on.click={moves.make(it => it.lead_to(it.gallery.floor.entrance))}
  >
    "Clear the path"
  </button>
  <p class="instructions">
    "Tap or drag across tiles to draw the path, and tap one that's on it to go back. You get one try, and then the ghosts show themselves."
  </p>
}

fn report(game: Game, may_be_watched: [Tile]) -> Text {
  floor = game.gallery.floor
  if not floor.is_route(game.path) {
    return "Draw a path from the gilded statue to the door at {floor.door.name()}."
  }

  unmarked = game.room.ghosts - game.marks.size
  if unmarked > 0 {
    return "Mark {unmarked.with_noun("more ghost", "more ghosts")} before you set off."
  }

  risky = theory.risky_steps(game).size
  if risky > 0 {
    return "By your own clues and marks, {risky.with_noun("tile of this path is", "tiles of this path are")} watched."
  }

  unsure = may_be_watched.count(tile => game.path.has(tile))
  if unsure == 0 { return "This path is sure to be safe." }
  "If your marks are right, nobody will see a thing. If not, {unsure.with_noun("tile", "tiles")} of this path may be watched."
}
