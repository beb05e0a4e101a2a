// All that's kept between visits: the latest game in each room, and the best result there.
import json { Json, RawJson }
import ./game { Game }
import ./room { Room }
import ./verdict { Stars }

pub type Progress {
  games: Map<Room, Game> = Map(),
  best: Map<Room, Stars> = Map(),
  pub readonly latest_room: Room = :vestibule,
}
  // A room never opens on another room's game.
  claim every room, game in @games { game.room == room }

pub Progress is Json

pub fn Progress.new() -> Progress { Progress {} }

// A saved Progress, whose parts haven't been read yet.
data Parts is Json { games: List<RawJson> = [], best: List<RawJson> = [], latest_room: Text = "" }

// Reading a save whole comes first, since that's what `stet check` compares with earlier releases.
pub fn Progress.read(text: Str) -> Progress? {
  json.decode_saved<Progress>(text) catch _ { return salvage(text) }
}

// Whether `read` takes all of this save, and sets none of it aside.
pub fn Progress.reads_whole(text: Str) -> Bool {
  _ = json.decode_saved<Progress>(text) catch _ { return false }
  true
}

// Leaves out any part that can't be read, such as a game that was saved under other rules, so that
// it doesn't take the stars and the other games with it.
fn salvage(text: Str) -> Progress? {
  parts = try json.try_decode<Parts>(text)
  games = parts.games.filter_map(entry => json.try_decode<(Room, Game)>(entry.text()))
  best = parts.best.filter_map(entry => json.try_decode<(Room, Stars)>(entry.text()))
  var progress = Progress {
    games: Map.of(games, ((_, game)) => (game.room, game)),
    best: Map.of(best, entry => entry),
  }

  if Room.from_name(parts.latest_room) is some(room) and progress.games.has(room) {
    progress.latest_room = room
  }

  progress
}

pub fn Progress.game_in(self, room: Room) -> Game? { @games.get(room) }

pub fn Progress.stars_in(self, room: Room) -> Stars { @best.get(room) else 0 }

pub fn Progress.total_stars(self) -> Int { Room.all.sum(room => @stars_in(room)) }

// Returns the room's game, which is only begun from `seed` if the room has none.
pub fn Progress.visit(edit self, room: Room, seed: Int) -> Game {
  claim result.room == room and @game_in(room) == result and @latest_room == room

  // No game is replaced, finished or not, and no star is won or lost.
  claim every other: Room {
    if (old self).game_in(other) is some(kept) { @game_in(other) == kept }
  }

  claim @best == old @best

  @latest_room = room
  if @game_in(room) is some(earlier) { return earlier }
  first = Game(room, seed)
  @games[room] = first
  first
}

// Another tab may have saved since this one last looked, so the caller has to say which game it has
// `seen` in that room. Returns false if a different one is there now.
pub fn Progress.record(edit self, game: Game, seen: Game?) -> Bool {
  // A saved game is never replaced by someone who hasn't seen it.
  claim result == (old @game_in(game.room) is none or old @game_in(game.room) == seen)
  claim if not result { identical(self, old self) }

  // A star that's been won is never taken away.
  claim every room: Room { @stars_in(room) >= (old self).stars_in(room) }
  claim if result {
    @stars_in(game.room) == max(old @stars_in(game.room), verdict.stars(game))
  }

  // The game is kept, and no other room is touched.
  claim if result { @game_in(game.room) == game and @latest_room == game.room }
  claim every room: Room {
    if room != game.room {
      @stars_in(room) == (old self).stars_in(room) and @game_in(room) == (old self).game_in(room)
    }
  }

  if @game_in(game.room) is some(saved) and saved != seen { return false }
  @best[game.room] = max(@stars_in(game.room), verdict.stars(game))
  @games[game.room] = game
  @latest_room = game.room
  true
}
