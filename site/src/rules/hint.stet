// Chooses what to tell a player who's stuck. It's given only their evidence and their marks.
import ./evidence { Evidence, Lineup }
import ./game { Game }
import ./sight { Ghost }
import ./tile { Tile }

// `spare` is the mark to move onto a sure ghost, if the marks are all in use.
pub type Hint =
  | wrong_mark(Ghost)
  | sure_ghost(ghost: Ghost, spare: Ghost?)
  | tiles_to_test(List<Tile>)
  | certain

pub spec fn is_wrong(mark: Ghost, evidence: Evidence) -> Bool { not evidence.allows(:having(mark)) }

pub spec fn is_sure(ghost: Ghost, evidence: Evidence) -> Bool {
  evidence.allows(:anything) and not evidence.allows(:lacking(ghost))
}

spec fn is_no_later(a: Ghost, b: Ghost) -> Bool {
  a.tile.y < b.tile.y or (a.tile.y == b.tile.y and a.tile.x <= b.tile.x)
}

// Whether this hint is true, and is the first that applies.
pub spec fn is_due(hint: Hint, evidence: Evidence, marks: [Ghost]) -> Bool {
  none_is_wrong = every mark in marks { not is_wrong(mark, evidence) }
  none_is_unmarked = every ghost: Ghost {
    if is_sure(ghost, evidence) { marks.has(ghost) }
  }

  has_one_answer = evidence.allows(:anything) and evidence.is_settled()
  match hint {
    :wrong_mark(mark) => marks.has(mark) and is_wrong(mark, evidence) and every other in marks {
      if is_wrong(other, evidence) { is_no_later(mark, other) }
    }
    :sure_ghost(ghost, spare) => none_is_wrong
      and is_sure(ghost, evidence)
      and not marks.has(ghost)
      and (if spare is some(mark) { marks.has(mark) and not is_sure(mark, evidence) })
      and every other: Ghost {
        if is_sure(other, evidence) and not marks.has(other) { is_no_later(ghost, other) }
      }
    :tiles_to_test(tiles) => none_is_wrong
      and none_is_unmarked
      and not has_one_answer
      and (every tile in tiles { evidence.is_in_doubt(tile) })
      and (tiles.size > 0 or every tile: Tile { not evidence.is_in_doubt(tile) })
    :certain => none_is_wrong and none_is_unmarked and has_one_answer
  }
}

pub fn choose(lineup: Lineup, marks: [Ghost]) -> Hint {
  claim is_due(result, lineup.evidence, marks)
  claim terminates

  wrong = marks.filter(mark => lineup.find(:having(mark)) is none)
  if first_of(wrong) is some(mark) { return :wrong_mark(mark) }

  sure = lineup.sure_ghosts()
  if first_of(sure.filter(ghost => not marks.has(ghost))) is some(ghost) {
    spare = first_of(marks.filter(mark => not sure.has(mark)))
    return :sure_ghost(ghost, if marks.size < lineup.evidence.room.ghosts { none } else { spare })
  }

  if lineup.has_one_answer() { return :certain }
  :tiles_to_test(spread_out(lineup.tiles_in_doubt(), lineup.evidence))
}

// Whether a hint that was given in one game still stands in the next. A game that's begun afresh
// hasn't paid for the hint.
pub fn outlasts(before: Game, after: Game) -> Bool {
  (after.seed, Evidence.of(after)) == (before.seed, Evidence.of(before))
    and after.has_same_marks(before)
    and (after.is_hinted or not before.is_hinted)
    and not after.has_set_off
}

// The first in reading order.
fn first_of(ghosts: [Ghost]) -> Ghost? {
  claim (result is none) == ghosts.is_empty()
  claim if result is some(first) {
    ghosts.has(first) and every ghost in ghosts { is_no_later(first, ghost) }
  }

  ghosts.min_by(ghost => ghost.tile.reading_order())
}

// Picks a tile for each statue, as far as can be from all that's known. `tiles` are in reading
// order, which settles ties.
fn spread_out(tiles: [Tile], evidence: Evidence) -> List<Tile> {
  claim every tile in result { tiles.has(tile) }
  claim result.is_empty() == tiles.is_empty()

  var known = evidence.clues.map(clue => clue.tile) + [evidence.floor.entrance, evidence.floor.door]
  var picks = List<Tile>()
  for round in 0..evidence.room.statues {
    invariant round == 0 or any tile in tiles { picks.has(tile) }

    left = tiles.filter(tile => not picks.has(tile))
    pick = left.max_by(tile => steps_to_nearest(tile, known)) else break
    picks.push(pick)
    known.push(pick)
  }

  tiles.filter(tile => picks.has(tile))
}

fn steps_to_nearest(tile: Tile, others: [Tile]) -> Int {
  others.map(other => tile.steps_to(other)).min() else panic("the entrance is always known")
}
