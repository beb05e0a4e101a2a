import ./helpers { at, vestibule }
import ./sight { Ghost }
import ./statues { Statue }
import ./tile { Tile }
import ./tool { Tool }

test "choosing a mark, taking a hint and a move that's refused aren't changes" {
  var before = Game(:orangery, 1), history = History()
  for name in ["A1", "B1"] { before.mark(at(name)) }
  var after = copy before
  after.choose_mark(at("A1"))
  after.take_hint()
  after.set_out(at("C3"))
  history.record(before, after)
  expect after != before and not history.can_undo() and history.take_last(after) is none
}

test "a thousand changes are taken back one at a time, from the last" {
  var visit = vestibule(), history = History(), passed = List<Game>()
  spots = visit.gallery.floor.open_tiles()
  for i in 0..1000 {
    passed.push(visit)
    visit.set_out(spots[i % spots.size])
    history.record(passed[i], visit)
  }

  for earlier in reverse passed {
    expect history.can_undo()
    visit.put_back(history.take_last(visit) else panic("there's a change left"))
    expect visit == earlier
  }

  expect not history.can_undo()
}

// With so few tiles, steps often meet. C3 is a pillar, and D7 is the entrance.
table Spot | tile: Str {
  corner   | "A1"
  beside   | "B1"
  pillar   | "C3"
  watched  | "E5"
  entrance | "D7"
}

type Step = tap(Tool, Spot) | drag(Tool, Spot, List<Spot>) | ring | turn | erase | hint | undo

data Pieces { statues: List<Statue>, marks: List<Ghost>, path: List<Tile> }

fn pieces_of(visit: Game) -> Pieces {
  Pieces { statues: visit.statues, marks: visit.marks, path: visit.path }
}

fn Pieces.as_seen(self) -> Pieces {
  Pieces { ..self, marks: @marks.sorted_by(mark => mark.tile.name()) }
}

fn make(edit visit: Game, step: Step) {
  match step {
    :tap(:statues, spot) if visit.statue_at(at(spot.tile)) is none => visit.set_out(at(spot.tile))
    :tap(:statues, spot) => visit.pick_up(at(spot.tile))
    :tap(:ghosts, spot) if visit.mark_at(at(spot.tile)) is none => visit.mark(at(spot.tile))
    :tap(:ghosts, spot) => visit.choose_mark(at(spot.tile))
    :tap(:escape, spot) => visit.lead_to(at(spot.tile))
    :ring => visit.ring()
    :turn => visit.turn_mark()
    :erase => visit.erase_mark()
    :hint => visit.take_hint()
    :drag(_, _, _) | :undo => panic("that isn't a single move")
  }
}

const orangery = Game(:orangery, 1)

test "Undo agrees with a plain list of how the pieces stood before each change" (
  steps: List<Step>,
) {
  var visit = copy orangery, history = History(), model = List<Pieces>()

  // A drag is held until the next one, or an Undo.
  var held: Drag? = none
  for step in steps + List.filled(steps.size, Step.undo) {
    before = copy visit
    if step is :undo | :drag(_, _, _) and held.take() is some(ended) {
      history.record_drag(ended, visit)
    }

    match step {
      :undo => {
        if history.take_last(visit) is some(earlier) { visit.put_back(earlier) }
        expect pieces_of(visit) == (model.pop() else pieces_of(before))
        expect (visit.clues, visit.bells, visit.is_hinted)
          == (before.clues, before.bells, before.is_hinted)
      }
      :drag(kind, from, through) => {
        var begun = Drag(kind, at(from.tile))
        for spot in through { begun.move_to(at(spot.tile), kind, edit visit) }
        held = begun
      }
      else => {
        make(edit visit, step)
        if edit held is some(going_on) and going_on.part_at(before, visit) is some(so_far) {
          history.record_drag(so_far, before)
        }

        history.record(before, visit)
      }
    }

    if step != :undo and pieces_of(visit).as_seen() != pieces_of(before).as_seen() {
      model.push(pieces_of(before))
    }

    can_undo = history.can_undo() or (held?.has_changed_pieces(visit) else false)
    expect can_undo == not model.is_empty()
  }
}
