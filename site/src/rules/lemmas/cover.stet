// Why each of the search's shortcuts loses no team.
part of cover

spec fn sees_as_much(stand_in: Suspect, suspect: Suspect, tiles: [Tile]) -> Bool {
  every tile in tiles {
    if suspect.seen.has(tile) { stand_in.seen.has(tile) }
  }
}

spec fn can_stand_in(widest: [Suspect], suspects: [Suspect], tiles: [Tile]) -> Bool {
  every suspect in suspects {
    any kept in widest { sees_as_much(kept, suspect, tiles) }
  }
}

// Swapping each member of a cover for its stand-in gives another cover.
proof fn the_widest_are_enough(widest: [Suspect], suspects: [Suspect], tiles: [Tile], limit: Int) {
  require can_stand_in(widest, suspects, tiles) and has_no_cover(widest, tiles, limit)
  claim has_no_cover(suspects, tiles, limit)

  prove every team: List<Suspect> {
    if is_cover(team, suspects, tiles) { team.size > limit }
  } by {
    swapped = team.map(it => stand_in_for(it, widest, tiles))

    prove is_cover(swapped, widest, tiles)
  }
}

spec fn stand_in_for(suspect: Suspect, widest: [Suspect], tiles: [Tile]) -> Suspect {
  widest.first_where(kept => sees_as_much(kept, suspect, tiles)) else suspect
}

spec fn sees_all(one: Suspect, other: Suspect, tiles: [Tile]) -> Bool {
  every tile in tiles { one.seen.has(tile) or other.seen.has(tile) }
}

proof fn two_are_too_few(suspects: [Suspect], tiles: [Tile]) {
  require tiles.size > 0
  require every one in suspects {
    if one.seen.has(tiles[0]) {
      every other in suspects { not sees_all(one, other, tiles) }
    }
  }

  claim has_no_cover(suspects, tiles, 2)

  prove every team: List<Suspect> {
    if is_cover(team, suspects, tiles) { team.size > 2 }
  } by {
    if 0 < team.size <= 2 {
      (first, last) = (team[0], team[team.size - 1])
      prove sees_all(first, last, tiles) and sees_all(last, first, tiles)
    }
  }
}

// Whether no cover has this suspect in it.
spec fn is_dead_end(seer: Suspect, suspects: [Suspect], tiles: [Tile], limit: Int) -> Bool {
  every team: List<Suspect> {
    not (team.size <= limit and is_cover(team, suspects, tiles) and team.has(seer))
  }
}

proof fn the_rest_are_a_cover(
  seer: Suspect,
  suspects: [Suspect],
  tiles: [Tile],
  rest: [Tile],
  limit: Int,
) {
  require every tile in rest { tiles.has(tile) and not seer.seen.has(tile) }
  require has_no_cover(suspects, rest, limit - 1)
  claim is_dead_end(seer, suspects, tiles, limit)

  prove every team: List<Suspect> {
    if is_cover(team, suspects, tiles) and team.has(seer) { team.size > limit }
  } by {
    others = team.filter(it => it != seer)
    prove others.size < team.size and is_cover(others, suspects, rest)
  }
}

proof fn someone_sees_each_tile(tile: Tile, suspects: [Suspect], tiles: [Tile], limit: Int) {
  require tiles.has(tile)
  require every seer in suspects {
    if seer.seen.has(tile) { is_dead_end(seer, suspects, tiles, limit) }
  }

  claim has_no_cover(suspects, tiles, limit)
}

// A team needs a tile for each member, and the suspects stand on fewer.
proof fn too_few_tiles(few: [Suspect], suspects: [Suspect], tiles: [Tile], size: Int) {
  require few.size < size
  require every it in suspects {
    any other in few { other.ghost.tile == it.ghost.tile }
  }

  claim has_no_team(suspects, tiles, size)

  prove every team: List<Suspect> {
    if is_team(team, suspects, tiles, team.size) { team.size < size }
  } by {
    pigeonhole(team, it => it.ghost.tile, few.map(it => it.ghost.tile))
  }
}

proof fn the_rest_are_a_team(
  member: Suspect,
  suspects: [Suspect],
  others: [Suspect],
  tiles: [Tile],
  rest: [Tile],
  size: Int,
) {
  require every it in suspects { others.has(it) or it.ghost.tile == member.ghost.tile }
  require every tile in rest { tiles.has(tile) and not member.seen.has(tile) }
  require has_no_team(others, rest, size - 1)
  claim every team: List<Suspect> {
    not (is_team(team, suspects, tiles, size) and team.has(member))
  }

  prove every team: List<Suspect> {
    if is_team(team, suspects, tiles, size) { not team.has(member) }
  } by {
    if team.find(member) is some(at) { distinct_without(team, at, it => it.ghost.tile) }
  }
}
