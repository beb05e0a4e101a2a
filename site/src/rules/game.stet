// One visit to a gallery, and every move that the player can make in it. A move that isn't allowed
// changes nothing.
import ./builder
import ./gallery { Gallery }
import ./room { Room }
import ./statues { Statue }
import ./tile { Tile }

// What a statue found out about the tile where it heard the bell.
pub data Clue { tile: Tile, is_watched: Bool }

pub type Game {
  pub readonly room: Room,
  pub readonly seed: Int,
  pub readonly gallery: Gallery,
  pub readonly statues: List<Statue> = [],
  pub readonly clues: List<Clue> = [],
  pub readonly bells: Size = 0,
}
  // The room states how many ghosts there are, and that number is exact.
  claim @gallery.ghosts.size == @room.ghosts
  // No clue ever misleads the player.
  claim every clue in @clues { clue.is_watched == @gallery.is_watched(clue.tile) }
  claim @statues.size <= @room.statues and statues.stand_apart(@statues, @gallery.floor)

pub fn Game.new(room: Room, seed: Int) -> Game {
  Game { room, seed, gallery: builder.build(room, seed) }
}

pub fn Game.statue_at(self, tile: Tile) -> Statue? { @statues.first_where(it => it.tile == tile) }

pub fn Game.clue_at(self, tile: Tile) -> Clue? { @clues.first_where(it => it.tile == tile) }

pub fn Game.statues_in_hand(self) -> Int { @room.statues - @statues.size }

fn Game.has_space_for_statue(self, tile: Tile) -> Bool {
  @gallery.floor.is_open(tile) and @statue_at(tile) is none
}

// With none left in hand, this fetches the statue that has the least to tell where it stands.
pub fn Game.set_out(edit self, tile: Tile) {
  if not @has_space_for_statue(tile) { return }
  if @statues_in_hand() == 0 {
    spare = @statues.find_where(statue => @clue_at(statue.tile) is not none)
      else @statues.find_where(statue => statue.pose != :waiting)
      else 0
    _ = @statues.remove(spare)
  }

  @statues.push(Statue { tile })
}

pub fn Game.carry_statue(edit self, from: Tile, to: Tile) {
  index = @statues.find_where(statue => statue.tile == from) else return
  if @has_space_for_statue(to) { @statues[index] = Statue { tile: to } }
}

pub fn Game.pick_up(edit self, tile: Tile) {
  index = @statues.find_where(statue => statue.tile == tile) else return
  _ = @statues.remove(index)
}

pub fn Game.gather_statues(edit self) { @statues.clear() }

// Bells count against the player, so one that could teach nothing can't be rung.
pub fn Game.can_ring(self) -> Bool { @statues.any(statue => @clue_at(statue.tile) is none) }

pub fn Game.ring(edit self) {
  claim @statues.size == old @statues.size
  claim if old @can_ring() {
    @bells == old @bells + 1 and every i in 0..@statues.size {
      statues.obeys_bell((old @statues)[i], @statues[i], @gallery)
    }
  }

  if not @can_ring() { return }
  after = statues.after_bell(@statues, @gallery)
  var clues = copy @clues
  for i, statue in @statues {
    if @clue_at(statue.tile) is none {
      clues.push(Clue { tile: statue.tile, is_watched: after[i].pose == :frozen })
    }
  }

  @clues = clues
  @statues = after
  @bells += 1
}
