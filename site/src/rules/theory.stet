// How well the player's marks fit their clues. Nothing here looks at the real ghosts, so showing it
// gives nothing away.
import ./game { Clue, Game }
import ./sight
import ./tile { Tile }

// A clue is `unexplained` if a statue froze there and no mark sees it, and `contradicted` if a
// statue crept there although a mark does.
pub type Fit = fits | unexplained | contradicted

pub fn is_suspected(game: Game, tile: Tile) -> Bool {
  sight.is_seen(tile, game.marks, game.gallery.floor.pillars)
}

pub fn fit(game: Game, clue: Clue) -> Fit {
  if clue.is_watched == is_suspected(game, clue.tile) { return :fits }
  if clue.is_watched { :unexplained } else { :contradicted }
}

pub fn count(game: Game, kind: Fit) -> Int { game.clues.count(clue => fit(game, clue) == kind) }

// The tiles of the path that the player has reason to fear. A clue outranks a mark.
pub fn risky_steps(game: Game) -> List<Tile> {
  game.path.filter(tile => game.clue_at(tile)?.is_watched else is_suspected(game, tile))
}

// A player who has the right answer is never told that it doesn't fit.
pub proof fn the_truth_fits_every_clue(game: Game) {
  require every mark in game.marks { game.gallery.ghosts.has(mark) }
  require every ghost in game.gallery.ghosts { game.marks.has(ghost) }
  claim every clue in game.clues { fit(game, clue) == :fits }
}
