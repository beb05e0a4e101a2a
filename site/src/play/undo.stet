// This tab's history of changes, and taking them back.
import ../rules/drag { Drag }
import ../rules/game { Game }
import ../rules/history { History }
import ../rules/tool { Tool }
import ./gesture
import ./play
import ./walk

var history = History()

pub live is_possible =
  walk.stage == :planning and (@history.can_undo() or gesture.drag_has_changed_pieces)

// Whether it was Undo that put the game on the screen.
pub var has_just_happened = false

pub fn take_back() {
  if not @is_possible { return }
  gesture.end_drag()
  now = copy play.game
  earlier = @history.take_last(now) else panic("there's a change to undo")
  var next = copy now
  next.put_back(earlier)
  if not play.advance(next) { return }
  play.choose_tool(tool_for_change(earlier, now))
  @has_just_happened = true
}

// The marks come last, since their order can differ after any change.
fn tool_for_change(before: Game, after: Game) -> Tool {
  if before.statues != after.statues { return :statues }
  if before.path != after.path { :escape } else { :ghosts }
}

internal fn record_move(before: Game, after: Game) {
  if gesture.part_drag(before, after) is some(so_far) { @history.record_drag(so_far, before) }
  @history.record(before, after)
}

internal fn record_drag(ended: Drag) { @history.record_drag(ended, play.game) }

internal fn forget_history() { @history = History() }

internal fn clear_just_happened() { @has_just_happened = false }
