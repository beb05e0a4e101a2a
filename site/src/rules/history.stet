// The changes to one game's pieces that Undo can take back.
import extra/undo
import ./drag { Drag }
import ./game { Game }

// Each step is the game as it was before a change.
pub type History { steps: undo.History<Game> }
  claim @steps.max_steps >= 50

pub fn History.new() -> History { History { steps: undo.History<Game>.new() } }

pub fn History.record(edit self, before: Game, after: Game) {
  claim if after.has_same_pieces(before) { identical(self, old self) }

  if not after.has_same_pieces(before) { @steps.record(before) }
}

// A drag is only recorded as it ends, since until then it may come back to where it began.
pub fn History.record_drag(edit self, ended: Drag, now: Game) {
  claim @can_undo() == (old @can_undo() or ended.has_changed_pieces(now))
  claim if not ended.has_changed_pieces(now) { identical(self, old self) }

  if ended.start is some(before) { @record(before, now) }
}

pub fn History.can_undo(self) -> Bool { @steps.can_undo() }

// Forgets the last change, and returns the game as it was before that.
pub fn History.take_last(edit self, now: Game) -> Game? {
  claim (result is not none) == old @can_undo()

  var earlier = copy now
  if @steps.undo(edit earlier) { earlier } else { none }
}
