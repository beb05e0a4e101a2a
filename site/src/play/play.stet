// The game that's on the screen, and what the player's taps and drags do to it.
import ../rules/game { Game }
import ../rules/history { History }
import ../rules/room { Room }
import ../rules/tile { Tile }
import ../saving
import ./bell
import ./hints
import ./travel
import ./walk

pub table Tool | label: Str {
  statues      | "Statues"
  ghosts       | "Ghosts"
  escape       | "Escape"
}

live saved = saving.shared_progress(on.outside_change: follow_other_tab())
internal live progress = @saved.value

pub var game = @progress.latest_game() else travel.first_game()
pub var tool = Tool.statues

var history = History()
pub live can_undo = walk.stage == :planning and @history.can_undo(@game)
pub var has_just_undone = false

// `held` is where the piece that's dragged stands now, which lags the pointer while that's over a
// pillar. `last` is the last tile that the pointer was over.
type Drag { tool: Tool, held: Tile, last: Tile, has_begun: Bool = false }

// A press is a drag from the start, though it may turn out to be a tap.
var drag: Drag? = none
pub live is_dragging = @drag is not none

fn follow_other_tab() {
  if @progress.game_in(@game.room) is some(theirs) and theirs != @game { switch_to(theirs) }
}

internal fn catch_up() {
  @saved.read_again()
  follow_other_tab()
}

pub fn saved_game(room: Room) -> Game? { @progress.game_in(room) }

// Switches to a game that's saved in place of `seen`. Returns false if another tab's was there.
pub fn save_and_switch_to(next: Game, seen: Game?) -> Bool {
  if not save(next, seen) { return false }
  switch_to(next)
  true
}

// Switches to the room's own game, which is begun from `seed` if it has none.
internal fn switch_to_room(room: Room, seed: Int) {
  @saved.save_visit(@game, room, seed)
  switch_to(saved_game(room) else panic("a room that's been visited has a game"))
}

// If another tab has saved something else in place of `seen`, this switches to that instead.
fn save(next: Game, seen: Game?) -> Bool {
  if @saved.save_game(next, seen) { return true }
  switch_to(saved_game(next.room) else panic("only a saved game can be in the way"))
  false
}

// `next` is from another room, gallery or tab, so all that belonged to the last game ends.
fn switch_to(next: Game) {
  walk.stop()
  end_drag()
  @history = History()
  if (next.room, next.seed) != (@game.room, @game.seed) { @tool = :statues }
  put_on_screen(next)
}

// The last step of every move and every switch.
fn put_on_screen(next: Game) {
  hints.hide_if_stale(@game, next)
  @game = next
  @has_just_undone = false
}

pub fn choose_tool(choice: Tool) { @tool = choice }

// Every move goes through here. Returns whether it was made.
fn apply(move: fn(edit Game)) -> Bool {
  var next = copy @game
  move(edit next)
  if next == @game or not save(next, @game) { return false }
  put_on_screen(next)
  true
}

// Applies a move, and remembers it for Undo if it changed the pieces.
pub fn make_move(move: fn(edit Game), is_dragged: Bool = false) -> ignorable Bool {
  before = copy @game
  if not apply(move) { return false }
  @history.record(before, @game, is_dragged: is_dragged)
  true
}

pub fn undo() {
  if not @can_undo { return }
  end_drag()
  now = copy @game
  earlier = @history.take_last(now) else panic("there's a change to undo")
  if not apply(it => it.put_back(earlier)) { return }
  @tool = tool_for_change(earlier, now)
  @has_just_undone = true
}

// The marks come last, since their order can differ after any change.
fn tool_for_change(before: Game, after: Game) -> Tool {
  if before.statues != after.statues { return :statues }
  if before.path != after.path { :escape } else { :ghosts }
}

fn place_statue(move: fn(edit Game), is_dragged: Bool = false) -> ignorable Bool {
  if not make_move(move, is_dragged: is_dragged) { return false }
  bell.make_ready()
  true
}

pub fn tap(tile: Tile) {
  match @tool {
    :statues if @game.statue_at(tile) is none => place_statue(it => it.set_out(tile))
    :statues => make_move(it => it.pick_up(tile))
    :ghosts if @game.mark_at(tile) is none => make_move(it => it.mark(tile))
    :ghosts if @game.marks.last()?.tile == tile => make_move(it => it.turn_mark())
    :ghosts => make_move(it => it.choose_mark(tile))
    :escape => make_move(it => it.lead_to(tile))
  }
}

pub fn begin_drag(tile: Tile) {
  end_drag()
  @drag = Drag { tool: @tool, held: tile, last: tile }
}

pub fn drag_to(tile: Tile) {
  so_far = copy @drag else return
  if tile == so_far.last { return }
  @drag = Drag { ..so_far, last: tile, has_begun: true }
  if so_far.tool != @tool { return }
  has_followed = match @tool {
    :statues => place_statue(it => it.carry_statue(so_far.held, tile), is_dragged: true)
    :ghosts => make_move(it => it.carry_mark(so_far.held, tile), is_dragged: true)
    :escape => make_move(it => draw_path(edit it, so_far, tile), is_dragged: true)
  }

  if has_followed and edit @drag is some(going_on) { going_on.held = tile }
}

// A drag begins as a tap on its first tile would. Once it's on the path, only the tiles that it
// skips are joined up, since any other way might be a watched one that the player didn't choose.
fn draw_path(edit next: Game, so_far: Drag, tile: Tile) {
  if not so_far.has_begun { next.lead_to(so_far.last) }
  has_met_path = so_far.has_begun or next.path.has(so_far.last)
  if has_met_path and so_far.last.steps_to(tile) == 1 {
    next.step_to(tile)
  } else {
    next.lead_to(tile)
  }
}

pub fn end_drag() {
  @drag = none
  @history.end_drag(@game)
}
