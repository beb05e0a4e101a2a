// Picks a team of ghosts that between them see some tiles. There can be trillions of teams, so the
// search stops at the first, and passes over any ghost whose work another could do.
import ./sight { Ghost }
import ./tile { Tile }
import ./tile_set { TileSet }

pub data Suspect { ghost: Ghost, seen: TileSet }

// Whether these are some of the suspects, and see all of the tiles.
pub spec fn is_cover(team: [Suspect], suspects: [Suspect], tiles: [Tile]) -> Bool {
  (every member in team { suspects.has(member) }) and every tile in tiles {
    any member in team { member.seen.has(tile) }
  }
}

// A team is a cover of just this size, whose members stand on different tiles.
pub spec fn is_team(team: [Suspect], suspects: [Suspect], tiles: [Tile], size: Int) -> Bool {
  team.size == size and team.all_distinct(it => it.ghost.tile) and is_cover(team, suspects, tiles)
}

spec fn has_no_cover(suspects: [Suspect], tiles: [Tile], limit: Int) -> Bool {
  every team: List<Suspect> { not (team.size <= limit and is_cover(team, suspects, tiles)) }
}

pub fn find_team(suspects: [Suspect], tiles: [Tile], size: Size) -> List<Suspect>? {
  claim if result is some(team) { is_team(team, suspects, tiles, size) }
  claim if result is none {
    every team: List<Suspect> { not is_team(team, suspects, tiles, size) }
  }

  var team = List<Suspect>()
  for member in try find_cover(suspects, tiles, size) {
    spot = member.ghost.tile
    rival = team.first_where(it => it.ghost.tile == spot) else {
      team.push(member)
      continue
    }

    if rival == member { continue }

    // A team has to do without this suspect, or else without the others on its tile.
    alone = suspects.filter(it => it == member or it.ghost.tile != spot)
    if find_team(alone, tiles, size) is some(found) { return found }
    return find_team(suspects.filter(it => it != member), tiles, size)
  }

  // Every tile is seen, so any suspects will do to make up the number.
  while team.size < size {
    team.push(try suspects.first_where(it => team.all(other => other.ghost.tile != it.ghost.tile)))
  }

  team
}

pub fn find_team_with(
  member: Suspect,
  suspects: [Suspect],
  tiles: [Tile],
  size: Size,
) -> List<Suspect>? {
  require suspects.has(member) and size >= 1
  claim if result is some(team) { is_team(team, suspects, tiles, size) and team.has(member) }
  claim if result is none {
    every team: List<Suspect> {
      not (is_team(team, suspects, tiles, size) and team.has(member))
    }
  }

  others = suspects.filter(it => it.ghost.tile != member.ghost.tile)
  rest = tiles.filter(tile => not member.seen.has(tile))
  (try find_team(others, rest, size - 1)) + [member]
}

// A few hard tiles usually decide the matter, and are far quicker to search than all of them. So
// this starts with none, and each time adds the hardest that the last cover missed.
fn find_cover(suspects: [Suspect], tiles: [Tile], limit: Size) -> List<Suspect>? {
  claim if result is some(team) { team.size <= limit and is_cover(team, suspects, tiles) }
  claim if result is none { has_no_cover(suspects, tiles, limit) }

  widest = keep_widest(suspects, TileSet.of(tiles))
  hardest_first = tiles.sorted_by(tile => widest.count(it => it.seen.has(tile)))
  var hard = List<Tile>()
  loop {
    team = try search(widest, hard, limit)
    missed =
      hardest_first.first_where(tile => not team.any(it => it.seen.has(tile))) else return team
    hard.push(missed)
  }
}

fn search(suspects: [Suspect], tiles: [Tile], limit: Size) -> List<Suspect>? {
  claim if result is some(team) { team.size <= limit and is_cover(team, suspects, tiles) }
  claim if result is none { has_no_cover(suspects, tiles, limit) }

  if tiles.is_empty() { return [] }
  if limit == 0 { return none }
  wanted = TileSet.of(tiles)
  if suspects.first_where(it => it.seen.includes(wanted, wanted)) is some(one) { return [one] }
  if limit == 1 { return none }

  // Someone has to see the tile that fewest can, and those that leave least to do are tried first.
  widest = keep_widest(suspects, wanted)
  next = try tiles.min_by(tile => widest.count(it => it.seen.has(tile)))
  seers = widest.filter(it => it.seen.has(next))
  for seer in seers.sorted_by(it => tiles.count(tile => not it.seen.has(tile))) {
    rest = tiles.filter(tile => not seer.seen.has(tile))
    if search(widest, rest, limit - 1) is some(others) { return others + [seer] }
  }

  none
}

// Leaves out each suspect whose share of the wanted tiles is all seen by one that's kept.
fn keep_widest(suspects: [Suspect], wanted: TileSet) -> List<Suspect> {
  var widest = List<Suspect>()
  for suspect in suspects {
    if widest.any(it => it.seen.includes(suspect.seen, wanted)) { continue }
    widest.retain(it => not suspect.seen.includes(it.seen, wanted))
    widest.push(suspect)
  }

  widest
}
