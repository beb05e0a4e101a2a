// The game that's on the screen, and what the player's taps and drags do to it.
import ../rules/drag { Drag }
import ../rules/game { Game }
import ../rules/history { History }
import ../rules/room { Room }
import ../rules/tile { Tile }
import ../rules/tool { Tool }
import ../saving
import ./bell
import ./hints
import ./travel
import ./walk

live saved = saving.shared_progress(on.outside_change: follow_other_tab())
internal live progress = @saved.value

pub var game = @progress.latest_game() else travel.first_game()
pub var tool = Tool.statues

var history = History()

pub live can_undo =
  walk.stage == :planning and (@history.can_undo() or (@drag?.has_changed_pieces(@game) else false))

pub var has_just_undone = false

// A press is a drag from the start, though it may turn out to be a tap.
var drag: Drag? = none
pub live is_dragging = @drag is not none

fn follow_other_tab() {
  if @progress.game_in(@game.room) is some(theirs) and theirs != @game { switch_to(theirs) }
}

internal fn catch_up() {
  @saved.read_again()
  follow_other_tab()
}

pub fn saved_game(room: Room) -> Game? { @progress.game_in(room) }

// Switches to a game that's saved in place of `seen`. Returns false if another tab's was there.
pub fn save_and_switch_to(next: Game, seen: Game?) -> Bool {
  if not save(next, seen) { return false }
  switch_to(next)
  true
}

// Switches to the room's own game, which is begun from `seed` if it has none.
internal fn switch_to_room(room: Room, seed: Int) {
  @saved.save_visit(@game, room, seed)
  switch_to(saved_game(room) else panic("a room that's been visited has a game"))
}

// If another tab has saved something else in place of `seen`, this switches to that instead.
fn save(next: Game, seen: Game?) -> Bool {
  if @saved.save_game(next, seen) { return true }
  switch_to(saved_game(next.room) else panic("only a saved game can be in the way"))
  false
}

// `next` is from another room, gallery or tab, so all that belonged to the last game ends.
fn switch_to(next: Game) {
  walk.stop()
  end_drag()
  @history = History()
  if (next.room, next.seed) != (@game.room, @game.seed) { @tool = :statues }
  put_on_screen(next)
}

// The last step of every move and every switch.
fn put_on_screen(next: Game) {
  hints.hide_if_stale(@game, next)
  @game = next
  @has_just_undone = false
}

pub fn choose_tool(choice: Tool) { @tool = choice }

// Saves and shows the game that this tab's own move leads to. Returns whether it was made.
fn advance(next: Game) -> Bool {
  if next == @game or not save(next, @game) { return false }
  put_on_screen(next)
  true
}

// Makes a move, and remembers it for Undo if it changed the pieces.
pub fn make_move(move: fn(edit Game)) -> ignorable Bool {
  before = copy @game
  var next = copy @game
  move(edit next)
  if not advance(next) { return false }
  if edit @drag is some(going_on) and going_on.part_at(before, next) is some(so_far) {
    @history.record_drag(so_far, before)
  }

  @history.record(before, next)
  true
}

pub fn undo() {
  if not @can_undo { return }
  end_drag()
  now = copy @game
  earlier = @history.take_last(now) else panic("there's a change to undo")
  var next = copy now
  next.put_back(earlier)
  if not advance(next) { return }
  @tool = tool_for_change(earlier, now)
  @has_just_undone = true
}

// The marks come last, since their order can differ after any change.
fn tool_for_change(before: Game, after: Game) -> Tool {
  if before.statues != after.statues { return :statues }
  if before.path != after.path { :escape } else { :ghosts }
}

pub fn tap(tile: Tile) {
  match @tool {
    :statues if @game.statue_at(tile) is none => if make_move(it => it.set_out(tile)) {
      bell.make_ready()
    }
    :statues => make_move(it => it.pick_up(tile))
    :ghosts if @game.mark_at(tile) is none => make_move(it => it.mark(tile))
    :ghosts if @game.marks.last()?.tile == tile => make_move(it => it.turn_mark())
    :ghosts => make_move(it => it.choose_mark(tile))
    :escape => make_move(it => it.lead_to(tile))
  }
}

pub fn begin_drag(tile: Tile) {
  end_drag()
  @drag = Drag(@tool, tile)
}

pub fn drag_to(tile: Tile) {
  edit going_on = @drag else return
  if tile == going_on.pointer_at { return }
  var next = copy @game
  going_on.move_to(tile, @tool, edit next)
  if advance(next) and @tool == :statues { bell.make_ready() }
}

pub fn end_drag() {
  if @drag.take() is some(ended) { @history.record_drag(ended, @game) }
}
