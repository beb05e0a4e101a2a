// Why the teams that the search looks for are just the answers.
part of evidence

spec fn is_possible(ghost: Ghost, evidence: Evidence) -> Bool {
  floor = evidence.floor
  floor.is_open(ghost.tile)
    and evidence.room.gazes().has(ghost.gaze)
    and not ghost.sees(floor.entrance, floor.pillars)
    and not ghost.sees(floor.door, floor.pillars)
    and every clue in evidence.clues { clue.is_watched or not ghost.sees(clue.tile, floor.pillars) }
}

spec fn has_true_sight(suspect: Suspect, floor: Floor) -> Bool {
  every tile: Tile {
    suspect.seen.has(tile) == suspect.ghost.sees(tile, floor.pillars)
  }
}

// Whether the suspects are just the possible ghosts, each once.
spec fn lists_all(suspects: [Suspect], evidence: Evidence) -> Bool {
  (every it in suspects {
    is_possible(it.ghost, evidence) and has_true_sight(it, evidence.floor)
  })
    and every ghost: Ghost {
      if is_possible(ghost, evidence) {
        any it in suspects { it.ghost == ghost }
      }
    }
}

// Whether these are the suspects and the tiles to search, for this wish.
spec fn is_search_for(lineup: Lineup, wish: Wish, suspects: [Suspect], tiles: [Tile]) -> Bool {
  (every it: Suspect {
    suspects.has(it) == (lineup.suspects.has(it) and suits(it, wish))
  })
    and every tile: Tile {
      tiles.has(tile)
        == (lineup.evidence.clues.has(Clue { tile, is_watched: true }) or wish == :seeing(tile))
    }
}

proof fn a_team_is_an_answer(
  lineup: Lineup,
  wish: Wish,
  suspects: [Suspect],
  tiles: [Tile],
  team: [Suspect],
  answer: [Ghost],
) {
  require is_search_for(lineup, wish, suspects, tiles)
  require cover.is_team(team, suspects, tiles, lineup.evidence.room.ghosts)
  require if wish is :having(ghost) {
    any it in team { it.ghost == ghost }
  }

  require answer == team.map(it => it.ghost)
  claim lineup.evidence.grants(answer, wish)

  sees_alike(team, answer, lineup.evidence.floor)
  prove every ghost in answer { is_possible(ghost, lineup.evidence) }
  prove lineup.evidence.is_answer(answer)
}

proof fn sees_alike(team: [Suspect], ghosts: [Ghost], floor: Floor) {
  require team.size == ghosts.size
  require every i in 0..team.size {
    team[i].ghost == ghosts[i] and has_true_sight(team[i], floor)
  }

  claim every tile: Tile {
    is_seen(tile, ghosts, floor.pillars) == any it in team { it.seen.has(tile) }
  }

  claim team.all_distinct(it => it.ghost.tile) == ghosts.all_distinct(it => it.tile)
}

// The first of the suspects that has this ghost.
spec fn listed(ghost: Ghost, suspects: [Suspect]) -> Suspect? {
  suspects.first_where(it => it.ghost == ghost)
}

proof fn no_team_means_no_answer(lineup: Lineup, wish: Wish, suspects: [Suspect], tiles: [Tile]) {
  require is_search_for(lineup, wish, suspects, tiles)
  require every team: List<Suspect> {
    if cover.is_team(team, suspects, tiles, lineup.evidence.room.ghosts) {
      wish is :having(ghost) and every it in team { listed(ghost, suspects) != it }
    }
  }

  claim not lineup.evidence.allows(wish)

  prove every guess: List<Ghost> {
    if lineup.evidence.is_answer(guess) { not lineup.evidence.grants(guess, wish) }
  } by {
    if lineup.evidence.grants(guess, wish) {
      each_is_listed(lineup, wish, suspects, tiles, guess)
      team = guess.map(ghost => listed(ghost, suspects) else suspects[0])
      prove every i in 0..guess.size { listed(guess[i], suspects) == team[i] }
      sees_alike(team, guess, lineup.evidence.floor)
      prove cover.is_team(team, suspects, tiles, lineup.evidence.room.ghosts)
    }
  }
}

proof fn each_is_listed(
  lineup: Lineup,
  wish: Wish,
  suspects: [Suspect],
  tiles: [Tile],
  guess: [Ghost],
) {
  require is_search_for(lineup, wish, suspects, tiles) and lineup.evidence.grants(guess, wish)
  claim every ghost in guess {
    any it in suspects { it.ghost == ghost }
  }

  prove every ghost in guess { is_possible(ghost, lineup.evidence) }
}

// Answers are all of one size, so one that has all of another's ghosts has no more.
proof fn settled_by(answer: [Ghost], evidence: Evidence) {
  require evidence.is_answer(answer)
  claim evidence.is_settled() == every ghost in answer { not evidence.allows(:lacking(ghost)) }

  prove every other: List<Ghost> {
    if evidence.is_answer(other) and deduction.includes(other, answer) {
      deduction.includes(answer, other)
    }
  } by {
    pigeonhole(answer, ghost => ghost, other)
  }
}
