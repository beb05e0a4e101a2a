// Reads the save that earlier versions of the page wrote, which is a whole Progress in one piece.
// Nothing writes one any more. Today's save is in entry.stet.
import json { Json, RawJson }
import ./entry { Entry }
import ./game { Game }
import ./progress { Progress }
import ./room { Room }
import ./verdict { Stars }

// An old save whose games and stars haven't been read yet.
data Outline is Json { games: List<RawJson> = [], best: List<RawJson> = [], latest_room: Text = "" }

// Reading a save whole comes first, since that's what `stet check` compares with earlier releases.
pub fn read(text: Str) -> Progress? {
  json.decode_saved<Progress>(text) catch _ { return salvage(text) }
}

// Whether `read` takes all of this save, and sets none of it aside.
pub fn reads_whole(text: Str) -> Bool {
  _ = json.decode_saved<Progress>(text) catch _ { return false }
  true
}

// Leaves out whatever can't be read, such as a game that was saved under other rules, so that it
// doesn't take the stars and the other games with it.
fn salvage(text: Str) -> Progress? {
  outline = try json.try_decode<Outline>(text)
  games = outline.games.filter_map(it => json.try_decode<(Room, Game)>(it.text())?.1)
  best = outline.best.filter_map(it => json.try_decode<(Room, Stars)>(it.text()))
  var entries = games.map(game => Entry.played(game))

  // If a room's stars are listed twice, the last count.
  for room, stars in Map.of(best, it => it) { entries.push(:won(room, stars)) }
  if Room.from_name(outline.latest_room) is some(room) and games.any(game => game.room == room) {
    entries.push(:latest_room(room))
  }

  Progress().plus(entries)
}
