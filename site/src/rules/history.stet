// The changes to one game's pieces that Undo can take back.
import extra/undo
import ./game { Game }

// Each step is the game as it was before a change. The latest drag isn't among them until it has
// ended, since it may yet come back to where it began.
pub type History { steps: undo.History<Game>, before_drag: Game? = none }
  claim @steps.max_steps >= 50

pub fn History.new() -> History { History { steps: undo.History<Game>.new() } }

pub fn History.record(edit self, before: Game, after: Game, is_dragged: Bool = false) {
  claim if not is_dragged and after.has_same_pieces(before) { identical(self, old self) }

  if is_dragged {
    if @before_drag is none { @before_drag = before }
  } else if not after.has_same_pieces(before) {
    @end_drag(before)
    @steps.record(before)
  }
}

pub fn History.end_drag(edit self, now: Game) {
  before = @before_drag.take() else return
  if not now.has_same_pieces(before) { @steps.record(before) }
}

pub fn History.can_undo(self, now: Game) -> Bool {
  @steps.can_undo() or (@before_drag is some(before) and not now.has_same_pieces(before))
}

// Forgets the last change, and returns the game as it was before that.
pub fn History.take_last(edit self, now: Game) -> Game? {
  claim (result is not none) == old @can_undo(now)

  @end_drag(now)
  var earlier = copy now
  if @steps.undo(edit earlier) { earlier } else { none }
}
