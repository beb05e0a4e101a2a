// Picks a team of ghosts that between them see some tiles. There can be trillions of teams, so the
// search stops at the first, and passes over any ghost whose work another could do. Reports and
// hints use it. deduction.stet says why building a gallery has another search.
import ./sight { Ghost }
import ./tile { Tile }
import ./tile_set { TileSet }

part lemmas/cover

// A ghost that may be there, and the tiles that it would see.
pub data Suspect { ghost: Ghost, seen: TileSet }

// Whether these are some of the suspects, and see all of the tiles.
pub spec fn is_cover(team: [Suspect], suspects: [Suspect], tiles: [Tile]) -> Bool {
  (every member in team { suspects.has(member) }) and every tile in tiles {
    any member in team { member.seen.has(tile) }
  }
}

// A team is a cover of just this size, whose members stand on different tiles.
pub spec fn is_team(team: [Suspect], suspects: [Suspect], tiles: [Tile], size: Int) -> Bool {
  team.size == size and team.all_distinct(it => it.ghost.tile) and is_cover(team, suspects, tiles)
}

pub spec fn has_no_team(suspects: [Suspect], tiles: [Tile], size: Int) -> Bool {
  every team: List<Suspect> { not is_team(team, suspects, tiles, size) }
}

spec fn has_no_cover(suspects: [Suspect], tiles: [Tile], limit: Int) -> Bool {
  every team: List<Suspect> { not (team.size <= limit and is_cover(team, suspects, tiles)) }
}

pub fn find_team(suspects: [Suspect], tiles: [Tile], size: Size) -> List<Suspect>? {
  claim if result is some(team) { is_team(team, suspects, tiles, size) }
  claim if result is none { has_no_team(suspects, tiles, size) }
  claim terminates
  decreases suspects.size

  members = try find_cover(suspects, tiles, size)
  crowded = find_crowded(members) else return fill_up(members, suspects, tiles, size)

  // A team has to do without this suspect, or else without the others on its tile.
  alone = suspects.filter(it => it == crowded or it.ghost.tile != crowded.ghost.tile)
  if find_team(alone, tiles, size) is some(team) { return team }
  find_team(suspects.filter(it => it != crowded), tiles, size)
}

// A member that shares its tile with another.
fn find_crowded(members: [Suspect]) -> Suspect? {
  proved require members.all_distinct(it => it)
  claim if result is none { members.all_distinct(it => it.ghost.tile) }
  claim if result is some(crowded) {
    members.has(crowded)
      and any other in members { other != crowded and other.ghost.tile == crowded.ghost.tile }
  }

  for i, member in members {
    if members[..i].any(other => other.ghost.tile == member.ghost.tile) { return member }
  }

  none
}

// Once every tile is seen, any suspects will do to make up the number.
fn fill_up(members: [Suspect], suspects: [Suspect], tiles: [Tile], size: Size) -> List<Suspect>? {
  proved require members.size <= size and is_team(members, suspects, tiles, members.size)
  claim if result is some(team) { is_team(team, suspects, tiles, size) }
  claim if result is none { has_no_team(suspects, tiles, size) }

  var team: List<Suspect> = copy members
  while team.size < size {
    extra = suspects.first_where(it => team.all(other => other.ghost.tile != it.ghost.tile)) else {
      proof too_few_tiles(team, suspects, tiles, size)
      return none
    }

    team.push(extra)
  }

  team
}

pub fn find_team_with(
  member: Suspect,
  suspects: [Suspect],
  tiles: [Tile],
  size: Size,
) -> List<Suspect>? {
  require suspects.has(member) and size >= 1
  claim if result is some(team) { is_team(team, suspects, tiles, size) and team.has(member) }
  claim if result is none {
    every team: List<Suspect> {
      not (is_team(team, suspects, tiles, size) and team.has(member))
    }
  }

  others = suspects.filter(it => it.ghost.tile != member.ghost.tile)
  rest = unseen_by(member, tiles)
  team = find_team(others, rest, size - 1) else {
    proof the_rest_are_a_team(member, suspects, others, tiles, rest, size)
    return none
  }

  team + [member]
}

fn unseen_by(suspect: Suspect, tiles: [Tile]) -> List<Tile> {
  tiles.filter(tile => not suspect.seen.has(tile))
}

// A few hard tiles usually decide the matter, and are far quicker to search than all of them. So
// this starts with none, and each time adds the hardest that the last cover missed.
fn find_cover(suspects: [Suspect], tiles: [Tile], limit: Size) -> List<Suspect>? {
  claim if result is some(team) { team.size <= limit and is_cover(team, suspects, tiles) }
  claim if result is none { has_no_cover(suspects, tiles, limit) }
  claim if result is some(team) { team.all_distinct(it => it) }
  claim terminates

  widest = keep_widest(suspects, tiles)
  hardest_first = by_hardness(tiles, widest)
  var hard = List<Tile>(), team = List<Suspect>()
  loop {
    invariant hard.all_distinct(tile => tile) and every tile in hard { tiles.has(tile) }
    decreases tiles.size - hard.size

    team = patch(team, widest, hard, limit) else search(widest, hard, limit) else {
      proof the_widest_are_enough(widest, suspects, tiles, limit)
      return none
    }

    missed =
      hardest_first.first_where(tile => not team.any(it => it.seen.has(tile))) else return team
    hard.push(missed)
    proof pigeonhole(hard, tile => tile, tiles)
  }
}

// A cover that has just missed can often keep two of its members, which leaves little to search.
fn patch(near: [Suspect], suspects: [Suspect], tiles: [Tile], limit: Size) -> List<Suspect>? {
  proved require near.size <= limit and near.all_distinct(it => it) and is_cover(near, suspects, [])
  claim if result is some(team) {
    team.size <= limit and team.all_distinct(it => it) and is_cover(team, suspects, tiles)
  }

  for i, one in near {
    for other in near[..i] {
      rest = unseen_by(one, unseen_by(other, tiles))
      if search(suspects, rest, limit - 2) is some(others) { return others + [one, other] }
    }
  }

  none
}

fn search(suspects: [Suspect], tiles: [Tile], limit: Size) -> List<Suspect>? {
  claim if result is some(team) { team.size <= limit and is_cover(team, suspects, tiles) }
  claim if result is none { has_no_cover(suspects, tiles, limit) }
  claim terminates

  // Each member has work to do, so none is picked twice.
  claim if result is some(team) {
    team.all_distinct(it => it) and every member in team {
      any tile in tiles { member.seen.has(tile) }
    }
  }

  if tiles.is_empty() { return [] }
  if limit == 0 { return none }
  if suspects.first_where(it => tiles.all(tile => it.seen.has(tile))) is some(one) { return [one] }
  if limit == 1 { return none }
  if limit == 2 { return find_pair(suspects, tiles) }

  // Someone has to see the hardest tile, and those that leave least to do are tried first.
  widest = keep_widest(suspects, tiles)
  hardest_first = by_hardness(tiles, widest)
  next = hardest_first[0]
  seers = widest.filter(it => it.seen.has(next)).sorted_by(it => unseen_by(it, tiles).size)
  for i, seer in seers {
    // No cover has any of those that were tried, so once they all have been there's none at all.
    invariant every tried in seers[..i] { is_dead_end(tried, widest, tiles, limit) }

    rest = unseen_by(seer, hardest_first)
    if search(widest, rest, limit - 1) is some(others) { return others + [seer] }
    proof the_rest_are_a_cover(seer, widest, tiles, rest, limit)
  }

  proof someone_sees_each_tile(next, widest, tiles, limit)
  proof the_widest_are_enough(widest, suspects, tiles, limit)
  none
}

// Most of the search's steps are these, so they skip its sorting and compare whole sets at once.
fn find_pair(suspects: [Suspect], tiles: [Tile]) -> List<Suspect>? {
  proved require tiles.size > 0
  claim if result is some(team) { team.size == 2 and is_cover(team, suspects, tiles) }
  claim if result is none { has_no_cover(suspects, tiles, 2) }

  wanted = TileSet.of(tiles)
  for i, one in suspects {
    invariant every tried in suspects[..i] {
      if tried.seen.has(tiles[0]) {
        every other in suspects { not sees_all(tried, other, tiles) }
      }
    }

    if not one.seen.has(tiles[0]) { continue }
    if suspects.first_where(it => wanted.is_within(one.seen, it.seen)) is some(other) {
      return [one, other]
    }
  }

  proof two_are_too_few(suspects, tiles)
  none
}

// The tiles that fewest suspects see come first.
fn by_hardness(tiles: [Tile], suspects: [Suspect]) -> List<Tile> {
  claim is_permutation(result, tiles)

  tiles.sorted_by(tile => suspects.count(it => it.seen.has(tile)))
}

// Leaves out each suspect for which one that's kept could stand in.
fn keep_widest(suspects: [Suspect], tiles: [Tile]) -> List<Suspect> {
  claim every kept in result { suspects.has(kept) }
  claim can_stand_in(result, suspects, tiles)

  wanted = TileSet.of(tiles)
  var widest = List<Suspect>()
  for i, suspect in suspects {
    invariant can_stand_in(widest, suspects[..i], tiles)

    if widest.any(it => it.seen.includes(suspect.seen, wanted)) { continue }
    widest.retain(it => not suspect.seen.includes(it.seen, wanted))
    widest.push(suspect)
  }

  widest
}
