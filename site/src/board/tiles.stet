// An invisible button over each tile, which takes the player's input and describes what's there.
import ../play/hints
import ../play/moves
import ../play/play
import ../rules/game { Game }
import ../rules/hint { Hint }
import ../rules/theory
import ../rules/tile { Tile }
import ./layout { place }
import ./pointer

pub view TileButtons() {
  live floor = play.game.gallery.floor

  // The Tab key stops at just one tile, and the arrows go on from there.
  var visited: Tile? = none
  live tab_stop = if @visited is some(tile) and @floor.contains(tile) {
    tile
  } else {
    @floor.entrance
  }

  // The empty on.pointermove makes a tile hold on to the pointer until it's let go.
  for tile in @floor.tiles() key tile.name() {
    <rect
      id="tile-{tile.x}-{tile.y}"
      role="button"
      tabindex={if tile == @tab_stop { 0 } else { -1 }}
      aria-label={describe(play.game, hints.shown, tile)}
      class.open={@floor.is_open(tile)}
      transform={place(tile)}
      x="-50"
      y="-50"
      width="100"
      height="100"
      on.click={pointer.click(event, tile)}
      on.pointerdown={pointer.press(event, tile)}
      on.pointermove={}
      on.focus={@visited = tile}
      on.keydown={press_key(event, tile)}
    />
  }
}

fn press_key(event: KeyEvent, tile: Tile) {
  if event.alt or event.ctrl or event.meta { return }
  match event.key {
    "ArrowUp" => focus(tile.x, tile.y - 1)
    "ArrowDown" => focus(tile.x, tile.y + 1)
    "ArrowLeft" => focus(tile.x - 1, tile.y)
    "ArrowRight" => focus(tile.x + 1, tile.y)
    "Enter" | " " => if not event.repeat { moves.tap(tile) }
    else => return
  }

  event.prevent_default()
}

fn focus(x: Int, y: Int) {
  tile = Tile.at(x, y) else return
  if play.game.gallery.floor.contains(tile) { Window.focus("tile-{x}-{y}") }
}

fn describe(game: Game, shown_hint: Hint?, tile: Tile) -> Text {
  floor = game.gallery.floor
  var parts: List<Text> = [tile.name()]
  if floor.pillars.has(tile) { parts.push("pillar") }
  if tile == floor.entrance { parts.push("entrance") }
  if tile == floor.door { parts.push("door") }
  if game.clue_at(tile) is some(clue) {
    parts.push(if clue.is_watched { "watched" } else { "unwatched" })
  }

  if game.statue_at(tile) is not none { parts.push("statue") }
  if game.mark_at(tile) is some(mark) { parts.push("marked ghost looking {mark.gaze.name}") }
  if floor.is_open(tile) and theory.is_suspected(game, tile) { parts.push("in a mark's sight") }
  if game.path[1..].has(tile) { parts.push("on the path") }
  match shown_hint {
    some(:wrong_mark(mark)) if mark.tile == tile => parts.push("hint: this mark is wrong")
    some(:sure_ghost(ghost, _)) if ghost.tile == tile =>
      parts.push("hint: a ghost looking {ghost.gaze.name}")
    some(:tiles_to_test(tiles)) if tiles.has(tile) => parts.push("hint: test this tile")
    else => {}
  }

  parts.join(", ")
}
