// What the player knows of a gallery, and the answers that it allows. An Evidence has no ghosts in
// it, so nothing that's worked out from one can tell more than the clues do.
import ./cover { Suspect }
import ./deduction
import ./floor { Floor }
import ./gallery
import ./game { Clue, Game }
import ./room { Room }
import ./sight { Gaze, Ghost, is_seen }
import ./tile { Tile, grid, max_side }
import ./tile_set { TileSet }

part lemmas/evidence

pub data Evidence { room: Room, floor: Floor, clues: List<Clue> }

pub fn Evidence.of(game: Game) -> Evidence {
  Evidence { room: game.room, floor: game.gallery.floor, clues: game.clues }
}

pub spec fn Evidence.is_answer(self, guess: [Ghost]) -> Bool {
  guess.size == @room.ghosts
    and guess.all_distinct(ghost => ghost.tile)
    and (every ghost in guess { @floor.is_open(ghost.tile) and @room.gazes().has(ghost.gaze) })
    and (every clue in @clues { is_seen(clue.tile, guess, @floor.pillars) == clue.is_watched })
    and not is_seen(@floor.entrance, guess, @floor.pillars)
    and not is_seen(@floor.door, guess, @floor.pillars)
}

pub fn Evidence.accepts(self, guess: [Ghost]) -> Bool {
  claim result == @is_answer(guess)

  guess.size == @room.ghosts
    and gallery.stand_apart(guess, @floor)
    and guess.all(ghost => @room.gazes().has(ghost.gaze))
    and @clues.all(clue => is_seen(clue.tile, guess, @floor.pillars) == clue.is_watched)
    and not [@floor.entrance, @floor.door].any(tile => is_seen(tile, guess, @floor.pillars))
}

// Something to ask of an answer.
pub type Wish = anything | having(Ghost) | lacking(Ghost) | seeing(Tile) | missing(Tile)

pub spec fn Evidence.grants(self, guess: [Ghost], wish: Wish) -> Bool {
  @is_answer(guess) and match wish {
    :anything => true
    :having(ghost) => guess.has(ghost)
    :lacking(ghost) => not guess.has(ghost)
    :seeing(tile) => is_seen(tile, guess, @floor.pillars)
    :missing(tile) => not is_seen(tile, guess, @floor.pillars)
  }
}

pub spec fn Evidence.allows(self, wish: Wish) -> Bool {
  any guess: List<Ghost> { @grants(guess, wish) }
}

// Whether any two answers have the same ghosts.
pub spec fn Evidence.is_settled(self) -> Bool {
  every a: List<Ghost> {
    every b: List<Ghost> {
      if @is_answer(a) and @is_answer(b) { deduction.includes(a, b) }
    }
  }
}

pub spec fn Evidence.is_in_doubt(self, tile: Tile) -> Bool {
  @floor.is_open(tile) and @allows(:seeing(tile)) and @allows(:missing(tile))
}

// The ghosts that see nothing that's known to be safe. Listing them takes a while, so many
// questions share one Lineup.
pub type Lineup { pub readonly evidence: Evidence, suspects: List<Suspect> }
  claim lists_all(@suspects, @evidence)

pub fn Lineup.new(evidence: Evidence) -> Lineup {
  claim result.evidence == evidence

  possible = possible_ghosts(evidence)
  suspects = possible.map(ghost => Suspect { ghost, seen: sight_of(ghost, evidence.floor.pillars) })
  Lineup { evidence: copy evidence, suspects }
}

fn possible_ghosts(evidence: Evidence) -> List<Ghost> {
  claim every ghost: Ghost { result.has(ghost) == is_possible(ghost, evidence) }

  floor = evidence.floor
  safe = evidence.tiles_found(false) + [floor.entrance, floor.door]
  everyone = combine(floor.open_tiles(), evidence.room.gazes())
  everyone.filter(ghost => not safe.any(tile => ghost.sees(tile, floor.pillars)))
}

fn combine(tiles: [Tile], gazes: [Gaze]) -> List<Ghost> {
  claim every ghost: Ghost {
    result.has(ghost) == (tiles.has(ghost.tile) and gazes.has(ghost.gaze))
  }

  var ghosts = List<Ghost>()
  for tile in tiles { ghosts.extend(gazes.map(gaze => Ghost { tile, gaze })) }

  ghosts
}

fn sight_of(ghost: Ghost, pillars: [Tile]) -> TileSet {
  claim every tile: Tile { result.has(tile) == ghost.sees(tile, pillars) }

  TileSet.of(grid(max_side, max_side).filter(tile => ghost.sees(tile, pillars)))
}

fn Evidence.tiles_found(self, is_watched: Bool) -> List<Tile> {
  claim every tile: Tile { result.has(tile) == @clues.has(Clue { tile, is_watched }) }

  @clues.filter(clue => clue.is_watched == is_watched).map(clue => clue.tile)
}

pub fn Lineup.find(self, wish: Wish) -> List<Ghost>? {
  claim if result is some(answer) { @evidence.grants(answer, wish) }
  claim (result is not none) == @evidence.allows(wish)

  suspects = @suspects.filter(it => suits(it, wish))
  var tiles = @evidence.tiles_found(true)
  if wish is :seeing(tile) { tiles.push(tile) }

  found = if wish is :having(ghost) {
    match suspects.first_where(it => it.ghost == ghost) {
      some(member) => cover.find_team_with(member, suspects, tiles, @evidence.room.ghosts)
      none => none
    }
  } else {
    cover.find_team(suspects, tiles, @evidence.room.ghosts)
  }

  team = found else {
    proof no_team_means_no_answer(self, wish, suspects, tiles)
    return none
  }

  answer = team.map(member => member.ghost)
  proof a_team_is_an_answer(self, wish, suspects, tiles, team, answer)
  answer
}

fn suits(suspect: Suspect, wish: Wish) -> Bool {
  match wish {
    :lacking(ghost) => suspect.ghost != ghost
    :missing(tile) => not suspect.seen.has(tile)
    else => true
  }
}

// The ghosts that are in every answer.
pub fn Lineup.sure_ghosts(self) -> List<Ghost> {
  claim every ghost: Ghost {
    result.has(ghost) == (@evidence.allows(:anything) and not @evidence.allows(:lacking(ghost)))
  }

  answer = @find(:anything) else return []
  answer.filter(ghost => @find(:lacking(ghost)) is none)
}

pub fn Lineup.has_one_answer(self) -> Bool {
  claim result == (@evidence.allows(:anything) and @evidence.is_settled())

  answer = @find(:anything) else return false
  proof settled_by(answer, @evidence)
  answer.all(ghost => @find(:lacking(ghost)) is none)
}

// The open tiles that some answer sees, or else those that some answer doesn't, in reading order.
pub fn Lineup.tiles_that_may_be(self, is_watched: Bool) -> List<Tile> {
  claim every tile: Tile {
    result.has(tile)
      == (@evidence.floor.is_open(tile) and @evidence.allows(wish_for(tile, is_watched)))
  }

  (open, pillars) = (@evidence.floor.open_tiles(), @evidence.floor.pillars)

  // One answer settles many tiles, which then need no search.
  var examples = List<List<Ghost>>(), tiles = List<Tile>()
  for i, tile in open {
    invariant every answer in examples { @evidence.is_answer(answer) }
    invariant every other: Tile {
      tiles.has(other) == (open[..i].has(other) and @evidence.allows(wish_for(other, is_watched)))
    }

    if examples.first_where(it => is_seen(tile, it, pillars) == is_watched) is some(example) {
      prove @evidence.grants(example, wish_for(tile, is_watched))
    } else {
      examples.push(@find(wish_for(tile, is_watched)) else continue)
    }

    tiles.push(tile)
  }

  tiles
}

fn wish_for(tile: Tile, is_watched: Bool) -> Wish {
  if is_watched { :seeing(tile) } else { :missing(tile) }
}

pub fn Lineup.tiles_in_doubt(self) -> List<Tile> {
  claim every tile: Tile { result.has(tile) == @evidence.is_in_doubt(tile) }

  may_be_safe = @tiles_that_may_be(false)
  @tiles_that_may_be(true).filter(tile => may_be_safe.has(tile))
}
