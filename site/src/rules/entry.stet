// The parts of a save. A browser has no lock on its storage, and a tab can write before it has
// heard what another wrote. So each part has a key of its own, and a tab only writes those that it
// changes.
import json { Json }
import ./game { Game }
import ./room { Room }
import ./verdict { Stars }

pub const key_prefix = "progress/"

pub type Entry =
  | played(Game)
  // A game that the page set out by itself, which only counts while its room has no other.
  | offered(Game)
  | won(Room, Stars)
  | latest_room(Room)

pub Entry is Json

// Each number of stars has its own key, so that a worse result can't be written over a better one.
pub fn Entry.key(self) -> Text {
  match self {
    :played(game) => "{key_prefix}{game.room.name}/played"
    :offered(game) => "{key_prefix}{game.room.name}/offered"
    :won(room, stars) => "{key_prefix}{room.name}/won-{stars}"
    :latest_room(_) => "{key_prefix}latest-room"
  }
}

// Whatever a tab has missed, its write can only replace the same room's game, or the latest room.
pub proof fn entries_replace_only_their_like(written: Entry, replaced: Entry) {
  require written.key() == replaced.key()
  claim match (written, replaced) {
    (:played(a), :played(b)) | (:offered(a), :offered(b)) => a.room == b.room
    (:latest_room(_), :latest_room(_)) => true
    else => written == replaced
  }
}

pub fn Entry.text(self) -> Text { json.encode(self) }

pub fn Entry.read(key: Str, text: Str) -> Entry? {
  entry = json.decode_saved<Entry>(text) catch _ { return none }
  if entry.key() == key { entry } else { none }
}
