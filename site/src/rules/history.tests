import ./helpers { at, vestibule }

test "choosing a mark, taking a hint and a move that's refused aren't changes" {
  var before = Game(:orangery, 1), history = History()
  for name in ["A1", "B1"] { before.mark(at(name)) }
  var after = copy before
  after.choose_mark(at("A1"))
  after.take_hint()
  after.set_out(at("C3"))
  history.record(before, after)
  expect after != before and not history.can_undo(after) and history.take_last(after) is none
}

test "a thousand changes are taken back one at a time, from the last" {
  var visit = vestibule(), history = History(), passed = List<Game>()
  spots = visit.gallery.floor.open_tiles()
  for i in 0..1000 {
    passed.push(visit)
    visit.set_out(spots[i % spots.size])
    history.record(passed[i], visit)
  }

  for earlier in reverse passed {
    expect history.can_undo(visit)
    visit.put_back(history.take_last(visit) else panic("there's a change left"))
    expect visit == earlier
  }

  expect not history.can_undo(visit)
}
