// What Undo takes back, whatever is in the history already. Nothing calls these functions, which
// are here to be proved.
import ../game { Game }
import ../history { History }

// One Undo takes back just the last change, and the next takes back the one before.
pub fn changes_are_taken_back_in_turn(
  edit history: History,
  first: Game,
  second: Game,
  third: Game,
) -> (Game?, Game?) {
  proved require not second.has_same_pieces(first) and not third.has_same_pieces(second)
  claim result.0 == second and result.1 == first

  history.record(first, second)
  history.record(second, third)
  last = history.take_last(third)
  (last, history.take_last(second))
}

// A drag is one change however many tiles it crosses.
pub fn a_drag_is_taken_back_whole(edit history: History, start: Game, stops: [Game]) -> Game? {
  proved require stops.size > 0
  claim if not stops[stops.size - 1].has_same_pieces(start) { result == start }

  history.end_drag(start)
  history.record(start, stops[0], is_dragged: true)
  for i in 1..stops.size { history.record(stops[i - 1], stops[i], is_dragged: true) }
  history.take_last(stops[stops.size - 1])
}
