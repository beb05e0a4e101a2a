// How a game turns out when the led statue walks its path. All of this gives the ghosts away, so
// package.stet lets only a few modules use it.
import ./game { Game }
import ./sight { Gaze, Ghost }
import ./tile { Tile }

pub type Stars = Int where 0 <= it <= 3

// What the ending reveals.
pub data Truth { ghosts: List<Ghost>, safe_route: List<Tile> }

pub fn truth(game: Game) -> Truth? {
  claim (result is not none) == game.has_set_off
  claim if result is some(shown) {
    shown.ghosts == game.gallery.ghosts and shown.safe_route == game.gallery.safe_route
  }

  if not game.has_set_off { return none }
  Truth { ghosts: game.gallery.ghosts, safe_route: game.gallery.safe_route }
}

// The position on the path of the first watched tile, where the led statue freezes.
pub fn caught_at(game: Game) -> Int? {
  claim (result is none) == every tile in game.path { not game.gallery.is_watched(tile) }
  claim if result is some(step) {
    0 <= step < game.path.size
      and game.gallery.is_watched(game.path[step])
      and every earlier in 0..step { not game.gallery.is_watched(game.path[earlier]) }
  }

  game.path.find_where(tile => game.gallery.is_watched(tile))
}

// The position on the path where the walk ends, either frozen or at the door.
pub fn last_step(game: Game) -> Int { caught_at(game) else (game.path.size - 1) }

pub fn has_escaped(game: Game) -> Bool {
  claim result
    == (game.has_set_off and every tile in game.path { not game.gallery.is_watched(tile) })
  claim if result { game.gallery.floor.is_route(game.path) }

  game.has_set_off and caught_at(game) is none
}

// A ghost is found if a mark has both its tile and its gaze.
pub fn ghosts_found(game: Game) -> Int { game.gallery.ghosts.count(ghost => game.marks.has(ghost)) }

// What the player made of a ghost. One that's `misjudged` has a mark that looks another way.
pub type Finding = found | misjudged(Gaze) | unmarked

pub fn finding(game: Game, ghost: Ghost) -> Finding {
  claim (result == :found) == game.marks.has(ghost)
  claim (result == :unmarked) == every mark in game.marks { mark.tile != ghost.tile }
  claim if result is :misjudged(gaze) {
    gaze != ghost.gaze and game.marks.has(Ghost { tile: ghost.tile, gaze })
  }

  if game.marks.has(ghost) { return :found }
  mark = game.mark_at(ghost.tile) else return :unmarked
  :misjudged(mark.gaze)
}

// The ghosts, in reading order.
pub fn roll_call(game: Game) -> List<Ghost> {
  claim is_permutation(result, game.gallery.ghosts)
  claim every i in 1..result.size {
    (result[i - 1].tile.y, result[i - 1].tile.x) <= (result[i].tile.y, result[i].tile.x)
  }

  game.gallery.ghosts.sorted_by(ghost => ghost.tile.reading_order())
}

// The ghosts that see the led statue where it freezes.
pub fn witnesses(game: Game) -> List<Ghost> {
  claim result.is_empty() == (caught_at(game) is none)
  claim if caught_at(game) is some(step) {
    is_permutation(
      result,
      game.gallery.ghosts.filter(ghost => ghost.sees(game.path[step], game.gallery.floor.pillars)),
    )
  }

  step = caught_at(game) else return []
  roll_call(game).filter(ghost => ghost.sees(game.path[step], game.gallery.floor.pillars))
}

// Each star needs those before it, so that a lucky dash with no bells earns only one.
pub fn stars(game: Game) -> Stars {
  claim (result >= 1) == has_escaped(game)
  claim (result >= 2)
    == (has_escaped(game) and every ghost in game.gallery.ghosts { game.marks.has(ghost) })
  claim (result == 3) == (result >= 2 and game.bells <= game.room.par and not game.is_hinted)

  if not has_escaped(game) { return 0 }
  if not game.gallery.ghosts.all(ghost => game.marks.has(ghost)) { return 1 }
  if game.can_earn_third_star() { 3 } else { 2 }
}

// A hint costs the third star, and nothing else.
pub proof fn a_hint_costs_only_the_third_star(before: Game, after: Game) {
  require before.gallery == after.gallery
    and before.marks == after.marks
    and before.path == after.path
  require before.has_set_off == after.has_set_off and after.is_hinted
  claim stars(after) == min(stars(before), 2)
}

// No game is hopeless, since a statue that takes the gallery's own route gets out.
pub proof fn every_game_can_be_won(game: Game) {
  claim if game.has_set_off and game.path == game.gallery.safe_route { has_escaped(game) }
}
