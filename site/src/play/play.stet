// The game that's on the screen, and what the player's taps and drags do to it.
import ../rules/drag { Drag }
import ../rules/game { Game }
import ../rules/history { History }
import ../rules/room { Room }
import ../rules/tile { Tile }
import ../rules/tool { Tool }
import ../saving
import ./bell
import ./gesture
import ./hints
import ./travel
import ./walk

live saved = saving.shared_progress(on.outside_change: follow_other_tab())
internal live progress = @saved.value

pub var game = @progress.latest_game() else travel.first_game()
pub var tool = Tool.statues

var history = History()

pub live can_undo =
  walk.stage == :planning and (@history.can_undo() or gesture.drag_has_changed_pieces)

pub var has_just_undone = false

fn follow_other_tab() {
  if @progress.game_in(@game.room) is some(theirs) and theirs != @game { switch_to(theirs) }
}

internal fn catch_up() {
  @saved.read_again()
  follow_other_tab()
}

pub fn saved_game(room: Room) -> Game? { @progress.game_in(room) }

// Switches to a game that's saved in place of `seen`. Returns false if another tab's was there.
pub fn save_and_switch_to(next: Game, seen: Game?) -> Bool {
  if not save(next, seen) { return false }
  switch_to(next)
  true
}

// Switches to the room's own game, which is begun from `seed` if it has none.
internal fn switch_to_room(room: Room, seed: Int) {
  @saved.save_visit(@game, room, seed)
  switch_to(saved_game(room) else panic("a room that's been visited has a game"))
}

// If another tab has saved something else in place of `seen`, this switches to that instead.
fn save(next: Game, seen: Game?) -> Bool {
  if @saved.save_game(next, seen) { return true }
  switch_to(saved_game(next.room) else panic("only a saved game can be in the way"))
  false
}

// `next` is from another room, gallery or tab, so all that belonged to the last game ends.
fn switch_to(next: Game) {
  walk.stop()
  gesture.end_drag()
  @history = History()
  if (next.room, next.seed) != (@game.room, @game.seed) { @tool = :statues }
  put_on_screen(next)
}

// The last step of every move and every switch.
fn put_on_screen(next: Game) {
  hints.hide_if_stale(@game, next)
  @game = next
  @has_just_undone = false
}

pub fn choose_tool(choice: Tool) { @tool = choice }

// Saves and shows the game that this tab's own move leads to. Returns whether it was made.
internal fn advance(next: Game) -> Bool {
  if next == @game or not save(next, @game) { return false }
  put_on_screen(next)
  true
}

// Makes a move, and remembers it for Undo if it changed the pieces.
pub fn make_move(move: fn(edit Game)) -> ignorable Bool {
  before = copy @game
  var next = copy @game
  move(edit next)
  if not advance(next) { return false }
  if gesture.part_drag(before, next) is some(so_far) { @history.record_drag(so_far, before) }

  @history.record(before, next)
  true
}

internal fn record_drag(ended: Drag) { @history.record_drag(ended, @game) }

pub fn undo() {
  if not @can_undo { return }
  gesture.end_drag()
  now = copy @game
  earlier = @history.take_last(now) else panic("there's a change to undo")
  var next = copy now
  next.put_back(earlier)
  if not advance(next) { return }
  @tool = tool_for_change(earlier, now)
  @has_just_undone = true
}

// The marks come last, since their order can differ after any change.
fn tool_for_change(before: Game, after: Game) -> Tool {
  if before.statues != after.statues { return :statues }
  if before.path != after.path { :escape } else { :ghosts }
}

pub fn tap(tile: Tile) {
  match @tool {
    :statues if @game.statue_at(tile) is none => if make_move(it => it.set_out(tile)) {
      bell.make_ready()
    }
    :statues => make_move(it => it.pick_up(tile))
    :ghosts if @game.mark_at(tile) is none => make_move(it => it.mark(tile))
    :ghosts if @game.marks.last()?.tile == tile => make_move(it => it.turn_mark())
    :ghosts => make_move(it => it.choose_mark(tile))
    :escape => make_move(it => it.lead_to(tile))
  }
}
