// The changes to one game's pieces that Undo can take back.
import extra/undo
import ./game { Game }

// Each step is the game as it was before a change.
pub type History { steps: undo.History<Game> }

pub fn History.new() -> History { History { steps: undo.History<Game>.new() } }

pub fn History.record(edit self, before: Game, after: Game) {
  if not after.has_same_pieces(before) { @steps.record(before) }
}

pub fn History.can_undo(self) -> Bool { @steps.can_undo() }

// Forgets the last change, and returns the game as it was before that.
pub fn History.take_last(edit self, now: Game) -> Game? {
  var earlier = copy now
  if @steps.undo(edit earlier) { earlier } else { none }
}
