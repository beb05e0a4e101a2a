// What the player knows of a gallery, and the answers that it allows. An Evidence has no ghosts in
// it, so nothing that's worked out from one can tell more than the clues do.
import ./cover { Suspect }
import ./floor { Floor }
import ./gallery
import ./game { Clue, Game }
import ./room { Room }
import ./sight { Ghost, is_seen }
import ./tile { Tile, max_side }
import ./tile_set { TileSet }

const every_tile: List<Tile> =
  List.filled_by(max_side * max_side, i => Tile { x: i % max_side, y: i / max_side })

pub data Evidence { room: Room, floor: Floor, clues: List<Clue> }

pub fn Evidence.of(game: Game) -> Evidence {
  Evidence { room: game.room, floor: game.gallery.floor, clues: game.clues }
}

pub spec fn Evidence.is_answer(self, guess: [Ghost]) -> Bool {
  guess.size == @room.ghosts
    and guess.all_distinct(ghost => ghost.tile)
    and (every ghost in guess { @floor.is_open(ghost.tile) and @room.gazes().has(ghost.gaze) })
    and (every clue in @clues { is_seen(clue.tile, guess, @floor.pillars) == clue.is_watched })
    and not is_seen(@floor.entrance, guess, @floor.pillars)
    and not is_seen(@floor.door, guess, @floor.pillars)
}

pub fn Evidence.accepts(self, guess: [Ghost]) -> Bool {
  claim result == @is_answer(guess)

  guess.size == @room.ghosts
    and gallery.stand_apart(guess, @floor)
    and guess.all(ghost => @room.gazes().has(ghost.gaze))
    and @clues.all(clue => is_seen(clue.tile, guess, @floor.pillars) == clue.is_watched)
    and not [@floor.entrance, @floor.door].any(tile => is_seen(tile, guess, @floor.pillars))
}

// Something to ask of an answer.
pub type Wish = anything | having(Ghost) | lacking(Ghost) | seeing(Tile) | missing(Tile)

pub spec fn Evidence.grants(self, guess: [Ghost], wish: Wish) -> Bool {
  @is_answer(guess) and match wish {
    :anything => true
    :having(ghost) => guess.has(ghost)
    :lacking(ghost) => not guess.has(ghost)
    :seeing(tile) => is_seen(tile, guess, @floor.pillars)
    :missing(tile) => not is_seen(tile, guess, @floor.pillars)
  }
}

pub spec fn Evidence.allows(self, wish: Wish) -> Bool {
  any guess: List<Ghost> { @grants(guess, wish) }
}

// The ghosts that see nothing that's known to be safe. Listing them takes a while, so many
// questions share one Lineup.
pub type Lineup { pub readonly evidence: Evidence, suspects: List<Suspect> }

pub fn Lineup.new(evidence: Evidence) -> Lineup {
  claim result.evidence == evidence

  floor = evidence.floor
  safe = evidence.tiles_found(false) + [floor.entrance, floor.door]
  gazes = evidence.room.gazes()
  everyone = floor.open_tiles().flat_map(tile => gazes.map(gaze => Ghost { tile, gaze }))
  possible = everyone.filter(ghost => not safe.any(tile => ghost.sees(tile, floor.pillars)))
  Lineup { evidence: copy evidence, suspects: possible.map(ghost => suspect(ghost, floor)) }
}

fn suspect(ghost: Ghost, floor: Floor) -> Suspect {
  Suspect { ghost, seen: TileSet.of(every_tile.filter(tile => ghost.sees(tile, floor.pillars))) }
}

fn Evidence.tiles_found(self, is_watched: Bool) -> List<Tile> {
  @clues.filter(clue => clue.is_watched == is_watched).map(clue => clue.tile)
}

pub fn Lineup.find(self, wish: Wish) -> List<Ghost>? {
  claim if result is some(answer) { @evidence.grants(answer, wish) }
  claim (result is not none) == @evidence.allows(wish)

  (watched, size) = (@evidence.tiles_found(true), @evidence.room.ghosts)
  team = try match wish {
    :anything => cover.find_team(@suspects, watched, size)
    :seeing(tile) => cover.find_team(@suspects, watched + [tile], size)
    :missing(tile) => cover.find_team(@suspects.filter(it => not it.seen.has(tile)), watched, size)
    :lacking(ghost) => cover.find_team(@suspects.filter(it => it.ghost != ghost), watched, size)
    :having(ghost) => {
      member = try @suspects.first_where(it => it.ghost == ghost)
      cover.find_team_with(member, @suspects, watched, size)
    }
  }

  team.map(member => member.ghost)
}

// The ghosts that are in every answer.
pub fn Lineup.sure_ghosts(self) -> List<Ghost> {
  answer = @find(:anything) else return []
  answer.filter(ghost => @find(:lacking(ghost)) is none)
}

pub fn Lineup.has_one_answer(self) -> Bool { @sure_ghosts().size == @evidence.room.ghosts }

// The open tiles that some answer sees, or else those that some answer doesn't, in reading order.
pub fn Lineup.tiles_that_may_be(self, is_watched: Bool) -> List<Tile> {
  pillars = @evidence.floor.pillars

  // One answer settles many tiles, which then need no search.
  var examples = List<List<Ghost>>(), tiles = List<Tile>()
  for tile in @evidence.floor.open_tiles() {
    if not examples.any(answer => is_seen(tile, answer, pillars) == is_watched) {
      examples.push(@find(if is_watched { :seeing(tile) } else { :missing(tile) }) else continue)
    }

    tiles.push(tile)
  }

  tiles
}

pub fn Lineup.tiles_in_doubt(self) -> List<Tile> {
  may_be_safe = @tiles_that_may_be(false)
  @tiles_that_may_be(true).filter(tile => may_be_safe.has(tile))
}
