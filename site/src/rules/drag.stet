// A drag across the board: the moves that it makes, and the game that Undo would take it back to.
import ./game { Game }
import ./tile { Tile }
import ./tool { Tool }

pub type Drag {
  tool: Tool,
  // Where the dragged piece stands, which lags the pointer while that's over a pillar.
  piece_at: Tile,
  // The last tile that the pointer was over.
  pub readonly pointer_at: Tile,
  has_left_first_tile: Bool = false,
  // The game as it was before the drag's first move, once it has made one.
  internal readonly start: Game? = none,
}

pub fn Drag.new(tool: Tool, from: Tile) -> Drag { Drag { tool, piece_at: from, pointer_at: from } }

// Nothing follows the pointer while another tool is in use than the one that the drag began with.
pub fn Drag.move_to(edit self, tile: Tile, tool_in_use: Tool, edit game: Game) {
  if tile == @pointer_at { return }
  if tool_in_use == @tool {
    before = copy game
    match @tool {
      :statues => game.carry_statue(@piece_at, tile)
      :ghosts => game.carry_mark(@piece_at, tile)
      :escape => @draw_path(tile, edit game)
    }

    if game != before {
      @piece_at = tile
      if @start is none { @start = before }
    }
  }

  @pointer_at = tile
  @has_left_first_tile = true
}

// A drag begins as a tap on its first tile would. Once it's on the path, only the tiles that it
// skips are joined up, since any other way might be a watched one that the player didn't choose.
fn Drag.draw_path(self, tile: Tile, edit game: Game) {
  if not @has_left_first_tile { game.lead_to(@pointer_at) }
  has_met_path = @has_left_first_tile or game.path.has(@pointer_at)
  if has_met_path and @pointer_at.steps_to(tile) == 1 {
    game.step_to(tile)
  } else {
    game.lead_to(tile)
  }
}

pub fn Drag.has_changed_pieces(self, now: Game) -> Bool {
  @start is some(before) and not now.has_same_pieces(before)
}

// Another move that changes the pieces, such as a key's, parts the drag in two. This returns the
// first part, and goes on as the second.
pub fn Drag.part_at(edit self, before: Game, after: Game) -> Drag? {
  claim if after.has_same_pieces(before) {
    result is none and identical(self, old self)
  } else {
    result == old self and @start is none
  }

  if after.has_same_pieces(before) { return none }
  so_far = copy self
  @start = none
  so_far
}
