// What the reports and hints mean for the real ghosts, which they never look at. Nothing calls
// these functions, which are here to be proved.
import ../deduction { includes, is_fair }
import ../evidence { Evidence, Lineup }
import ../game { Game }
import ../hint { Hint }
import ../sight { Ghost, is_seen }
import ../tile { Tile }
import ./moves { look_alike }

pub proof fn the_truth_is_an_answer(game: Game) {
  claim Evidence.of(game).is_answer(game.gallery.ghosts)
  claim Evidence.of(game).grants(game.gallery.ghosts, :anything)
}

spec fn are_the_ghosts(marks: [Ghost], game: Game) -> Bool {
  includes(marks, game.gallery.ghosts) and includes(game.gallery.ghosts, marks)
}

// Marks that are called certain are the real ghosts.
pub fn certain_marks_are_right(game: Game) -> Bool {
  claim if result { are_the_ghosts(game.marks, game) }

  proof the_truth_is_an_answer(game)
  Evidence.of(game).accepts(game.marks) and Lineup(Evidence.of(game)).has_one_answer()
}

// No ghost sees a path that's called sure to be safe.
pub fn a_sure_path_is_safe(game: Game) -> Bool {
  claim if result {
    every tile in game.path { not game.gallery.is_watched(tile) }
  }

  proof the_truth_is_an_answer(game)
  prove every tile in game.path {
    if game.gallery.is_watched(tile) {
      Evidence.of(game).grants(game.gallery.ghosts, :seeing(tile))
    }
  }

  may_be_watched = Lineup(Evidence.of(game)).tiles_that_may_be(true)
  not may_be_watched.any(tile => game.path.has(tile))
}

// A hint never leads away from the real ghosts, and never asks for a bell that would teach nothing.
pub proof fn no_hint_misleads(given: Hint, game: Game) {
  require hint.is_due(given, Evidence.of(game), game.marks)
  claim if given is :wrong_mark(mark) { not game.gallery.ghosts.has(mark) }
  claim if given is :sure_ghost(ghost, _) { game.gallery.ghosts.has(ghost) }
  claim if given is :tiles_to_test(tiles) {
    every tile in tiles {
      game.gallery.floor.is_open(tile) and game.clue_at(tile) is none
    }
  }

  claim if given is :tiles_to_test(tiles) and is_fair(game.gallery) { tiles.size > 0 }
  claim if given == :certain { are_the_ghosts(game.marks, game) }

  the_truth_is_an_answer(game)
  if is_fair(game.gallery) and every tile: Tile { not Evidence.of(game).is_in_doubt(tile) } {
    no_doubt_leaves_one_answer(game)
  }
}

proof fn no_doubt_leaves_one_answer(game: Game) {
  require is_fair(game.gallery) and every tile: Tile { not Evidence.of(game).is_in_doubt(tile) }
  claim Evidence.of(game).is_settled()

  (known, truth) = (Evidence.of(game), game.gallery.ghosts)
  the_truth_is_an_answer(game)
  prove every guess: List<Ghost> {
    if known.is_answer(guess) { are_the_ghosts(guess, game) }
  } by {
    // With no tile in doubt it watches just what the real ghosts do, and a fair gallery has no
    // rival.
    prove deduction.fits_everywhere(guess, game.gallery)
    pigeonhole(truth, ghost => ghost, guess)
  }
}

// Two games that differ only in their ghosts get the same reports and hints.
pub proof fn the_answers_keep_the_secret(a: Game, b: Game) {
  require look_alike(a, b)

  spec in_a = Lineup(Evidence.of(a))
  spec in_b = Lineup(Evidence.of(b))
  claim Evidence.of(a).accepts(a.marks) == Evidence.of(b).accepts(b.marks)
  claim in_a.has_one_answer() == in_b.has_one_answer()
  claim in_a.tiles_that_may_be(true) == in_b.tiles_that_may_be(true)
  claim hint.choose(in_a, a.marks) == hint.choose(in_b, b.marks)
  claim a.can_earn_third_star() == b.can_earn_third_star()
}
