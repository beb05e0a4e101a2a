// What's true of every move. Nothing calls these functions, which are here to be proved.
import ../game { Game, clues_from, untested }
import ../sight { Gaze }
import ../statues
import ../theory { Fit }
import ../tile { Tile }

// There's a case for each method that changes a Game, so a new method needs a new case.
pub type Move =
  | set_out(Tile)
  | carry_statue(Tile, Tile)
  | pick_up(Tile)
  | gather_statues
  | ring
  | mark(Tile)
  | choose_mark(Tile)
  | carry_mark(Tile, Tile)
  | aim_mark(Gaze)
  | turn_mark
  | erase_mark
  | lead_to(Tile)
  | step_to(Tile)
  | put_back(Game)
  | take_hint
  | set_off

fn make(move: Move, edit game: Game) {
  match move {
    :set_out(tile) => game.set_out(tile)
    :carry_statue(from, to) => game.carry_statue(from, to)
    :pick_up(tile) => game.pick_up(tile)
    :gather_statues => game.gather_statues()
    :ring => game.ring()
    :mark(tile) => game.mark(tile)
    :choose_mark(tile) => game.choose_mark(tile)
    :carry_mark(from, to) => game.carry_mark(from, to)
    :aim_mark(gaze) => game.aim_mark(gaze)
    :turn_mark => game.turn_mark()
    :erase_mark => game.erase_mark()
    :lead_to(tile) => game.lead_to(tile)
    :step_to(tile) => game.step_to(tile)
    :put_back(earlier) => game.put_back(earlier)
    :take_hint => game.take_hint()
    :set_off => game.set_off()
  }
}

pub fn no_move_cheats(move: Move, edit game: Game) {
  // The ghosts never move or turn.
  claim game.gallery == old game.gallery
    and game.room == old game.room
    and game.seed == old game.seed

  // No clue is lost, and none comes without a bell being counted.
  claim every clue in old game.clues { game.clues.has(clue) }
  claim (game.bells == old game.bells and game.clues == old game.clues)
    or (move == :ring and game.bells == old game.bells + 1)

  // A hint can't be given back, and no other move counts as one.
  claim game.is_hinted == (old game.is_hinted or (move == :take_hint and not old game.has_set_off))

  // The player gets one try.
  claim if old game.has_set_off { identical(game, old game) }

  make(move, edit game)
}

// A move with one tool never undoes what the player has made with another. Undo is no tool's.
pub fn each_tool_keeps_to_its_own(move: Move, edit game: Game) {
  claim game.statues == old game.statues
    or move is :set_out(_)
      | :carry_statue(_, _)
      | :pick_up(_)
      | :gather_statues
      | :ring
      | :put_back(_)
  claim game.marks == old game.marks
    or move is :mark(_)
      | :choose_mark(_)
      | :carry_mark(_, _)
      | :aim_mark(_)
      | :turn_mark
      | :erase_mark
      | :put_back(_)
  claim game.path == old game.path or move is :lead_to(_) | :step_to(_) | :put_back(_)

  // Nor does it spend the one try.
  claim game.has_set_off == old game.has_set_off or move == :set_off

  make(move, edit game)
}

// Whether two games are the same in all but their ghosts and their safe routes.
pub spec fn look_alike(a: Game, b: Game) -> Bool {
  a.room == b.room
    and a.seed == b.seed
    and a.gallery.floor == b.gallery.floor
    and a.statues == b.statues
    and a.clues == b.clues
    and a.bells == b.bells
    and a.marks == b.marks
    and a.path == b.path
    and a.has_set_off == b.has_set_off
    and a.is_hinted == b.is_hinted
}

// A bell tells whether each statue's tile is watched, and no more.
pub fn the_bell_keeps_the_secret(edit a: Game, edit b: Game) {
  proved require look_alike(a, b) and statues.agree(a.statues, a.gallery, b.gallery)
  claim look_alike(a, b)

  proof statues.the_bell_tells_no_more(a.statues, a.gallery, b.gallery)
  spec listeners = untested(a.statues, a.clues)
  prove listeners == untested(b.statues, b.clues)
  prove clues_from(listeners, a.gallery) == clues_from(listeners, b.gallery)
  a.ring()
  b.ring()
}

// No other move tells anything.
pub fn other_moves_keep_the_secret(move: Move, edit a: Game, edit b: Game) {
  proved require look_alike(a, b) and move != :ring
  claim look_alike(a, b)

  // These moves are too much for the prover to follow in one go with the rest.
  match move {
    :set_out(tile) => set_out_in_both(tile, edit a, edit b)
    :aim_mark(gaze) => aim_in_both(gaze, edit a, edit b)
    :turn_mark => turn_in_both(edit a, edit b)
    else => {
      make(move, edit a)
      make(move, edit b)
    }
  }
}

fn set_out_in_both(tile: Tile, edit a: Game, edit b: Game) {
  proved require look_alike(a, b)
  claim look_alike(a, b)

  a.set_out(tile)
  b.set_out(tile)
}

fn aim_in_both(gaze: Gaze, edit a: Game, edit b: Game) {
  proved require look_alike(a, b)
  claim look_alike(a, b)

  a.aim_mark(gaze)
  b.aim_mark(gaze)
}

fn turn_in_both(edit a: Game, edit b: Game) {
  proved require look_alike(a, b)
  claim look_alike(a, b)

  a.turn_mark()
  b.turn_mark()
}

// Nor does Undo, though each game goes back to an earlier one of its own.
pub fn undo_keeps_the_secret(edit a: Game, edit b: Game, earlier_a: Game, earlier_b: Game) {
  proved require look_alike(a, b) and look_alike(earlier_a, earlier_b)
  claim look_alike(a, b)

  a.put_back(earlier_a)
  b.put_back(earlier_b)
}

// Nor does whether there's anything to undo.
pub proof fn changes_keep_the_secret(a: Game, b: Game, earlier_a: Game, earlier_b: Game) {
  require look_alike(a, b) and look_alike(earlier_a, earlier_b)
  claim a.has_same_pieces(earlier_a) == b.has_same_pieces(earlier_b)
}

// Nor does anything that the rules say about the player's marks and path, or about what's allowed.
pub proof fn warnings_keep_the_secret(a: Game, b: Game, tile: Tile, kind: Fit) {
  require look_alike(a, b)
  claim theory.is_suspected(a, tile) == theory.is_suspected(b, tile)
  claim every clue in a.clues { theory.fit(a, clue) == theory.fit(b, clue) }
  claim theory.count(a, kind) == theory.count(b, kind)
  claim theory.risky_steps(a) == theory.risky_steps(b)
  claim a.clue_at(tile) == b.clue_at(tile) and a.mark_at(tile) == b.mark_at(tile)
  claim a.statue_at(tile) == b.statue_at(tile) and a.statues_in_hand() == b.statues_in_hand()
  claim a.can_ring() == b.can_ring() and a.can_set_off() == b.can_set_off()
}
