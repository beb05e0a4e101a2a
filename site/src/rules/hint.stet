// Chooses what to tell a player who's stuck. It's given only their evidence and their marks.
import ./evidence { Evidence, Lineup }
import ./game { Game }
import ./sight { Ghost }
import ./tile { Tile }

// `spare` is the mark to move onto a sure ghost, if the marks are all in use.
pub type Hint =
  | wrong_mark(Ghost)
  | sure_ghost(ghost: Ghost, spare: Ghost?)
  | tiles_to_test(List<Tile>)
  | certain

pub fn choose(lineup: Lineup, marks: [Ghost]) -> Hint {
  wrong = marks.filter(mark => lineup.find(:having(mark)) is none)
  if first_of(wrong) is some(mark) { return :wrong_mark(mark) }

  sure = lineup.sure_ghosts()
  if first_of(sure.filter(ghost => not marks.has(ghost))) is some(ghost) {
    spare = first_of(marks.filter(mark => not sure.has(mark)))
    return :sure_ghost(ghost, if marks.size < lineup.evidence.room.ghosts { none } else { spare })
  }

  if lineup.has_one_answer() { return :certain }
  :tiles_to_test(spread_out(lineup.tiles_in_doubt(), lineup.evidence))
}

// Whether a hint that was given in one game still stands in the next. The marks' order only says
// which is the current one. A game that's begun afresh hasn't paid for the hint.
pub fn outlasts(before: Game, after: Game) -> Bool {
  (after.seed, Evidence.of(after)) == (before.seed, Evidence.of(before))
    and Set.of(after.marks) == Set.of(before.marks)
    and (after.is_hinted or not before.is_hinted)
    and not after.has_set_off
}

fn first_of(ghosts: [Ghost]) -> Ghost? { ghosts.min_by(ghost => ghost.tile.reading_order()) }

// Picks a tile for each statue, as far as can be from all that's known. `tiles` are in reading
// order, which settles ties.
fn spread_out(tiles: [Tile], evidence: Evidence) -> List<Tile> {
  var known = evidence.clues.map(clue => clue.tile) + [evidence.floor.entrance, evidence.floor.door]
  var picks = List<Tile>()
  for _ in 0..evidence.room.statues {
    left = tiles.filter(tile => not picks.has(tile))
    pick = left.max_by(tile => steps_to_nearest(tile, known)) else break
    picks.push(pick)
    known.push(pick)
  }

  tiles.filter(tile => picks.has(tile))
}

fn steps_to_nearest(tile: Tile, others: [Tile]) -> Int {
  others.map(other => tile.steps_to(other)).min() else panic("the entrance is always known")
}
