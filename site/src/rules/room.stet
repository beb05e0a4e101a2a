// The museum's rooms, from the easiest to the hardest. Each is a recipe for any number of
// galleries.
import json { Json }
import ./floor { Side }
import ./sight { Gaze }

pub type Count = Int where 1 <= it <= 20

// `par` is the most bells that can be rung for the third star.
pub table Room | title: Str | size: (Side, Side) | pillars: Count | ghosts: Count | statues: Count
    | par: Count {
  vestibule    | "The Vestibule"    | (7, 6)  | 4  | 1 | 5 | 4
  cloister     | "The Cloister"     | (7, 7)  | 6  | 1 | 5 | 4
  orangery     | "The Orangery"     | (9, 7)  | 6  | 2 | 5 | 7
  library      | "The Library"      | (9, 8)  | 8  | 2 | 6 | 6
  armory       | "The Armory"       | (11, 8) | 10 | 3 | 6 | 8
  ballroom     | "The Ballroom"     | (11, 9) | 10 | 3 | 6 | 9
  crypt        | "The Crypt"        | (11, 9) | 12 | 4 | 7 | 9
  hall_of_eyes | "The Hall of Eyes" | (11, 9) | 14 | 5 | 7 | 10
}

pub Room is Json

pub fn Room.has_diagonals(self) -> Bool { self is not (:vestibule | :orangery | :armory) }

// The ways that this room's ghosts may look, clockwise from north.
pub fn Room.gazes(self) -> List<Gaze> {
  Gaze.all.filter(gaze => @has_diagonals() or not gaze.is_diagonal())
}

pub fn Room.next(self) -> Room? { Room.all.get(Int(self) + 1) }
