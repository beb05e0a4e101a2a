// All that's kept between visits: the latest game in each room, and the best result there.
import json { Json }
import ./entry { Entry }
import ./game { Game }
import ./room { Room }
import ./verdict { Stars }

pub type Progress {
  games: Map<Room, Game> = Map(),
  best: Map<Room, Stars> = Map(),
  pub readonly latest_room: Room = :vestibule,
}
  // A room never opens on another room's game.
  claim every room, game in @games { game.room == room }

// Only old_save.stet reads this form. The page now saves a Progress as entries.
pub Progress is Json

pub fn Progress.new() -> Progress { Progress {} }

pub fn Progress.game_in(self, room: Room) -> Game? { @games.get(room) }

pub fn Progress.stars_in(self, room: Room) -> Stars { @best.get(room) else 0 }

pub fn Progress.total_stars(self) -> Int { Room.all.sum(room => @stars_in(room)) }

// The game that a reload opens on. The latest room's may have been set aside.
pub fn Progress.latest_game(self) -> Game? { @game_in(@latest_room) else @game_in(:vestibule) }

// What a tab finds when it reads these entries on top of this progress.
pub fn Progress.plus(self, entries: [Entry]) -> Progress {
  // A star that's been won is never taken away, whatever a tab writes.
  claim every room: Room { result.stars_in(room) >= @stars_in(room) }
  claim counts_each(result, entries) and adds_only(result, self, entries)

  var progress = copy self
  for at, entry in entries {
    invariant every room: Room { progress.stars_in(room) >= @stars_in(room) }
    invariant counts_each(progress, entries[..at]) and adds_only(progress, self, entries[..at])

    match entry {
      :played(game) => progress.games[game.room] = game
      :offered(game) => if not progress.games.has(game.room) { progress.games[game.room] = game }
      :won(room, stars) => progress.best[room] = max(progress.stars_in(room), stars)
      :latest_room(room) => progress.latest_room = room
    }
  }

  progress
}

// No entry is passed over, except for another that has the same key or says more.
spec fn counts_each(sum: Progress, entries: [Entry]) -> Bool {
  every entry in entries {
    match entry {
      :played(game) => sum.game_in(game.room) is some(kept) and entries.has(:played(kept))
      :offered(game) => sum.game_in(game.room) is not none
      :won(room, stars) => sum.stars_in(room) >= stars
      :latest_room(_) => entries.has(:latest_room(sum.latest_room))
    }
  }
}

// Each room's stars and game are as they were at the start, or as an entry has them.
spec fn adds_only(sum: Progress, start: Progress, entries: [Entry]) -> Bool {
  every room: Room {
    (stars, earlier) = (sum.stars_in(room), start.game_in(room))
    is_from_entry = sum.game_in(room) is some(game)
      and (entries.has(:played(game)) or (earlier is none and entries.has(:offered(game))))
    (stars == start.stars_in(room) or entries.has(:won(room, stars)))
      and (sum.game_in(room) == earlier or is_from_entry)
  }
}

// What to save on going to a room. Its game is only begun from `seed` if it has none.
pub fn Progress.entries_for_visit(self, room: Room, seed: Int) -> List<Entry> {
  claim @plus(result).game_in(room) is not none and @plus(result).latest_room == room

  // No game is replaced, finished or not, and no star is won or lost.
  claim every other: Room {
    if @game_in(other) is some(kept) { @plus(result).game_in(other) == kept }
  }

  claim every other: Room { @plus(result).stars_in(other) == @stars_in(other) }

  // Nor is a game that this tab hasn't heard of.
  claim every entry in result { entry is :offered(_) | :latest_room(_) }

  if @games.has(room) { return [:latest_room(room)] }
  [:offered(Game(room, seed)), :latest_room(room)]
}

// What to save for a game. Another tab may have saved since this one last looked, so the caller has
// to say which game it has `seen` in that room. Returns none if a different one is there now.
pub fn Progress.entries_for_game(self, game: Game, seen: Game?) -> List<Entry>? {
  // A saved game is never replaced by someone who hasn't seen it.
  claim (result is not none) == (@game_in(game.room) is none or @game_in(game.room) == seen)

  spec written = result else []
  spec after = @plus(written)

  // The room has the better of its stars and the game's.
  claim if result is not none {
    after.stars_in(game.room) == max(@stars_in(game.room), verdict.stars(game))
  }

  // The game is kept, and no other room is touched.
  claim if result is not none {
    after.game_in(game.room) == game and after.latest_room == game.room
  }

  claim every room: Room {
    if room != game.room {
      after.stars_in(room) == @stars_in(room) and after.game_in(room) == @game_in(room)
    }
  }

  // Nothing is written from this tab's copy of the progress, which may be out of date.
  claim every entry in written {
    entry == :played(game)
      or entry == :won(game.room, verdict.stars(game))
      or entry == :latest_room(game.room)
  }

  saved = @game_in(game.room)
  if saved is not none and saved != seen { return none }

  // The stars go first, so that a game is never saved without them.
  var entries = List<Entry>()
  stars = verdict.stars(game)
  if stars > 0 { entries.push(:won(game.room, stars)) }
  if saved != game { entries.push(:played(game)) }
  entries.push(:latest_room(game.room))
  entries
}
