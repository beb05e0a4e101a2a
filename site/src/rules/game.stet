// One visit to a gallery, and every move that the player can make in it. A move that isn't allowed
// changes nothing, and none is allowed once the led statue has set off.
import json { Json }
import ./builder
import ./deduction
import ./gallery { Gallery }
import ./room { Room }
import ./sight { Gaze, Ghost }
import ./statues { Statue }
import ./tile { Tile }

// What a statue found out about the tile where it heard the bell.
pub data Clue { tile: Tile, is_watched: Bool }

pub type Game {
  pub readonly room: Room,
  pub readonly seed: Int,
  pub readonly gallery: Gallery,
  pub readonly statues: List<Statue> = [],
  pub readonly clues: List<Clue> = [],
  pub readonly bells: Size = 0,
  // Where the player thinks the ghosts are. The last is the one that they're working on.
  pub readonly marks: List<Ghost> = [],
  // The way that the player has drawn for the statue at the entrance.
  pub readonly path: List<Tile>,
  pub readonly has_set_off: Bool = false,
  // Whether the player has taken a hint that costs the third star.
  pub readonly is_hinted: Bool = false,
}
  // The room states how many ghosts there are, and that number is exact.
  claim @gallery.ghosts.size == @room.ghosts
  // The ghosts only look the ways that the room allows, or they'd be no answer to their own clues.
  claim builder.keeps_to_gazes(@gallery, @room)
  // No clue ever misleads the player.
  claim every clue in @clues { clue.is_watched == @gallery.is_watched(clue.tile) }
  // allow(slow-guard): a room has only a handful of statues.
  claim @statues.size <= @room.statues and statues.stand_apart(@statues, @gallery.floor)
  claim @marks.size <= @room.ghosts
  // The led statue never skips a tile or passes through a pillar, and only sets off for the door.
  claim @gallery.floor.is_path(@path)
  claim if @has_set_off { @gallery.floor.is_route(@path) }

// A saved game is tested against those claims as it's read.
pub Game is Json

pub fn Game.new(room: Room, seed: Int) -> Game {
  claim result.room == room and result.seed == seed
  claim deduction.is_fair(result.gallery) and builder.keeps_to_gazes(result.gallery, room)

  built = builder.build(room, seed)
  Game { room, seed, path: [built.floor.entrance], gallery: built }
}

// Whether the game is unfinished, and the player would lose something if another took its place.
pub fn Game.is_under_way(self) -> Bool {
  untouched = Game { room: @room, seed: @seed, gallery: @gallery, path: [@gallery.floor.entrance] }
  not @has_set_off and self != untouched
}

pub fn Game.statue_at(self, tile: Tile) -> Statue? { @statues.first_where(it => it.tile == tile) }

pub fn Game.clue_at(self, tile: Tile) -> Clue? { @clues.first_where(it => it.tile == tile) }

pub fn Game.statues_in_hand(self) -> Int { @room.statues - @statues.size }

fn Game.has_space_for_statue(self, tile: Tile) -> Bool {
  not @has_set_off and @gallery.floor.is_open(tile) and @statue_at(tile) is none
}

// With none left in hand, this fetches the statue that has the least to tell where it stands.
pub fn Game.set_out(edit self, tile: Tile) {
  if not @has_space_for_statue(tile) { return }
  if @statues_in_hand() == 0 {
    spare = @statues.find_where(statue => @clue_at(statue.tile) is not none)
      else @statues.find_where(statue => statue.pose != :waiting)
      else 0
    _ = @statues.remove(spare)
  }

  @statues.push(Statue { tile })
}

pub fn Game.carry_statue(edit self, from: Tile, to: Tile) {
  index = @statues.find_where(statue => statue.tile == from) else return
  if @has_space_for_statue(to) { @statues[index] = Statue { tile: to } }
}

pub fn Game.pick_up(edit self, tile: Tile) {
  index = @statues.find_where(statue => statue.tile == tile) else return
  if not @has_set_off { _ = @statues.remove(index) }
}

pub fn Game.gather_statues(edit self) {
  if not @has_set_off { @statues.clear() }
}

// Bells count against the player, so one that could teach nothing can't be rung.
pub fn Game.can_ring(self) -> Bool {
  claim result
    == (not @has_set_off and any statue in @statues {
      every clue in @clues { clue.tile != statue.tile }
    })

  not @has_set_off and @statues.any(statue => @clue_at(statue.tile) is none)
}

pub spec fn untested(listeners: [Statue], clues: [Clue]) -> [Statue] {
  listeners.filter(statue => not clues.any(clue => clue.tile == statue.tile))
}

pub spec fn clues_from(listeners: [Statue], hall: Gallery) -> [Clue] {
  listeners.map(statue => Clue { tile: statue.tile, is_watched: hall.is_watched(statue.tile) })
}

pub fn Game.ring(edit self) {
  claim @statues.size == old @statues.size
  claim if old @can_ring() {
    @bells == old @bells + 1 and every i in 0..@statues.size {
      statues.obeys_bell((old @statues)[i], @statues[i], @gallery)
    }
  }

  claim if old @can_ring() { @statues == statues.after_bell(old @statues, @gallery) }
  claim if not old @can_ring() { identical(self, old self) }

  // Each statue on an untested tile leaves a clue there, and there are no other new clues.
  claim if old @can_ring() {
    @clues == old @clues + clues_from(untested(old @statues, old @clues), @gallery)
  }

  if not @can_ring() { return }
  after = statues.after_bell(@statues, @gallery)
  var clues = copy @clues
  for i, statue in @statues {
    if @clue_at(statue.tile) is none {
      clues.push(Clue { tile: statue.tile, is_watched: after[i].pose == :frozen })
    }
  }

  @clues = clues
  @statues = after
  @bells += 1
}

pub fn Game.mark_at(self, tile: Tile) -> Ghost? { @marks.first_where(it => it.tile == tile) }

fn Game.has_space_for_mark(self, tile: Tile) -> Bool {
  not @has_set_off and @gallery.floor.is_open(tile) and @mark_at(tile) is none
}

// Once every ghost has a mark, this moves the current one.
pub fn Game.mark(edit self, tile: Tile) {
  if not @has_space_for_mark(tile) { return }
  if @marks.size < @room.ghosts {
    @marks.push(Ghost { tile, gaze: :south })
  } else {
    @marks[@marks.size - 1].tile = tile
  }
}

// Makes the mark on this tile the current one.
pub fn Game.choose_mark(edit self, tile: Tile) {
  index = @marks.find_where(mark => mark.tile == tile) else return
  if not @has_set_off { @marks.swap(index, @marks.size - 1) }
}

pub fn Game.carry_mark(edit self, from: Tile, to: Tile) {
  if @mark_at(from) is none or not @has_space_for_mark(to) { return }
  @choose_mark(from)
  @marks[@marks.size - 1].tile = to
}

pub fn Game.aim_mark(edit self, gaze: Gaze) {
  if @has_set_off or @marks.is_empty() or not @room.gazes().has(gaze) { return }
  @marks[@marks.size - 1].gaze = gaze
}

// Turns the current mark clockwise, to the next way that this room's ghosts can look.
pub fn Game.turn_mark(edit self) {
  current = @marks.last() else return
  @aim_mark(@room.gazes().first_where(gaze => Int(gaze) > Int(current.gaze)) else :north)
}

pub fn Game.erase_mark(edit self) {
  if not @has_set_off { _ = @marks.pop() }
}

// Cuts the path back to a tile that's on it, or else extends it by a shortest way that doesn't
// cross it. That way takes no notice of ghosts, since avoiding them is the player's job.
pub fn Game.lead_to(edit self, tile: Tile) {
  if @has_set_off { return }
  if @path.find(tile) is some(index) {
    @path.truncate(index + 1)
    return
  }

  (behind, end) = (@path[..@path.size - 1], @path[@path.size - 1])
  way = @gallery.floor.find_way(end, tile, step => not behind.has(step)) else return
  longer = behind + way
  if not @gallery.floor.is_path(longer) { panic("the search found a bad way") }
  @path = longer
}

// Cuts the path back to a tile that's on it, or else adds that tile if it's next to the end.
pub fn Game.step_to(edit self, tile: Tile) {
  // The path gains no tile but this one.
  claim every step in @path { step == tile or (old @path).has(step) }

  spec is_next = old (@path[@path.size - 1].steps_to(tile) == 1 and not @path.has(tile))
  claim if is_next and @gallery.floor.is_open(tile) and not @has_set_off {
    @path == old @path + [tile]
  }

  if @has_set_off { return }
  if @path.has(tile) {
    @lead_to(tile)
  } else if @gallery.floor.is_open(tile) and @path[@path.size - 1].steps_to(tile) == 1 {
    @path.push(tile)
  }
}

// The marks' order doesn't count, since it only says which is the current one.
pub fn Game.has_same_marks(self, other: Game) -> Bool {
  claim result == every ghost: Ghost { @marks.has(ghost) == other.marks.has(ghost) }

  @marks.all(mark => other.marks.has(mark)) and other.marks.all(mark => @marks.has(mark))
}

// The pieces are the statues, marks and path.
pub fn Game.has_same_pieces(self, other: Game) -> Bool {
  claim result
    == (@statues == other.statues
      and @path == other.path
      and every ghost: Ghost { @marks.has(ghost) == other.marks.has(ghost) })

  @statues == other.statues and @path == other.path and @has_same_marks(other)
}

// Only the pieces go back. The clues, the count of bells and any hint stay, so nothing comes free.
pub fn Game.put_back(edit self, earlier: Game) {
  claim identical(self, Game { ..old self, statues: @statues, marks: @marks, path: @path })
  claim if not @has_set_off
      and (earlier.room, earlier.seed, earlier.gallery) == (@room, @seed, @gallery) {
    @statues == earlier.statues and @marks == earlier.marks and @path == earlier.path
  }

  // Nothing comes in from another room or gallery.
  claim if earlier.room != @room or earlier.seed != @seed { identical(self, old self) }

  is_same_gallery =
    earlier.room == @room and earlier.seed == @seed and earlier.gallery.floor == @gallery.floor
  if @has_set_off or not is_same_gallery { return }
  @statues = earlier.statues
  @marks = earlier.marks
  @path = earlier.path
}

pub fn Game.can_earn_third_star(self) -> Bool { not @is_hinted and @bells <= @room.par }

pub fn Game.take_hint(edit self) {
  claim @is_hinted == (old @is_hinted or not @has_set_off)
  claim identical(self, Game { ..old self, is_hinted: @is_hinted })

  if not @has_set_off { @is_hinted = true }
}

pub fn Game.can_set_off(self) -> Bool {
  not @has_set_off and @marks.size == @room.ghosts and @gallery.floor.is_route(@path)
}

pub fn Game.set_off(edit self) {
  claim @has_set_off
    == (old @has_set_off or (@marks.size == @room.ghosts and @path.last() == @gallery.floor.door))
  claim @marks == old @marks and @path == old @path

  if @can_set_off() { @has_set_off = true }
}
