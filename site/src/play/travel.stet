// Which game a player finds on coming to a room.
import ../rules/game { Game }
import ../rules/room { Room }
import ../rules/tile { Tile }
import ./play

// Everyone gets the same gallery on their first visit to a room.
const first_seed = 1

pub fn fresh_seed() -> Int { first_seed + 1 + Random.below(1_000_000) }

// A newcomer finds a few statues set out already, so that one ring shows what the game is about.
internal fn first_game() -> Game {
  var first = Game(:vestibule, first_seed)
  for (x, y) in [(1, 3), (3, 2), (5, 1)] { first.set_out(Tile { x, y }) }
  first
}

// In the room that's on the screen there's nothing to do, unless this tab has missed a save.
pub fn enter(room: Room) {
  if room == play.game.room { play.catch_up() } else { play.switch_to_room(room, first_seed) }
}

// A player who goes on from an ending wants a game to play, so one that's over is replaced.
pub fn go_on_to(room: Room) {
  earlier = play.saved_game(room)
  next = match earlier {
    none => Game(room, first_seed)
    some(finished) if finished.has_set_off => Game(room, fresh_seed())
    some(unfinished) => unfinished
  }

  _ = play.save_and_switch_to(next, earlier)
}
