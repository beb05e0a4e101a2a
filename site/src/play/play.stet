// The game and the tool that are on the screen, kept in step with the save and with other tabs.
// The game either advances by this tab's own move, or is switched for one from somewhere else.
import ../rules/game { Game }
import ../rules/room { Room }
import ../rules/tool { Tool }
import ../saving
import ./gesture
import ./hints
import ./travel
import ./undo
import ./walk

live saved = saving.shared_progress(on.outside_change: follow_other_tab())
internal live progress = @saved.value

pub var game = @progress.latest_game() else travel.first_game()
pub var tool = Tool.statues

pub fn choose_tool(choice: Tool) { @tool = choice }

pub fn saved_game(room: Room) -> Game? { @progress.game_in(room) }

// Saves and shows the game that this tab's own move leads to, and returns whether it did. Undo
// isn't told, so any move but a drag's or Undo's own goes through `moves.make`.
internal fn advance(next: Game) -> Bool {
  if next == @game or not save(next, @game) { return false }
  put_on_screen(next)
  true
}

// Switches to a game that's saved in place of `seen`. Returns false if another tab's was there.
pub fn save_and_switch_to(next: Game, seen: Game?) -> Bool {
  if not save(next, seen) { return false }
  switch_to(next)
  true
}

// Switches to the room's own game, which is begun from `seed` if it has none.
internal fn switch_to_room(room: Room, seed: Int) {
  @saved.save_visit(@game, room, seed)
  switch_to(saved_game(room) else panic("a room that's been visited has a game"))
}

// Takes up any move that this tab has missed hearing of.
internal fn catch_up() {
  @saved.read_again()
  follow_other_tab()
}

fn follow_other_tab() {
  if @progress.game_in(@game.room) is some(theirs) and theirs != @game { switch_to(theirs) }
}

// If another tab has saved something else in place of `seen`, this switches to that instead.
fn save(next: Game, seen: Game?) -> Bool {
  if @saved.save_game(next, seen) { return true }
  switch_to(saved_game(next.room) else panic("only a saved game can be in the way"))
  false
}

// `next` is from another room, gallery or tab, so all that belonged to the last game ends.
fn switch_to(next: Game) {
  walk.stop()
  gesture.end_drag()
  undo.forget_history()
  if (next.room, next.seed) != (@game.room, @game.seed) { @tool = :statues }
  put_on_screen(next)
}

// The last step of every move and every switch.
fn put_on_screen(next: Game) {
  hints.hide_if_stale(@game, next)
  @game = next
  undo.clear_just_happened()
}
