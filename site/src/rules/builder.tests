test "a gallery is what its room promises" (place: Room, seed: Int) {
  set_time_limit(120s)
  built = build(place, seed)
  expect built.ghosts.size == place.ghosts
  expect built.ghosts.all(ghost => place.gazes().has(ghost.gaze))
  expect (built.floor.columns, built.floor.rows) == place.size
  expect 4 <= built.floor.pillars.size <= place.pillars
  expect deduction.has_one_answer(built)
}

test "a seed always gives the same gallery, and another seed gives another" {
  place = each(Room.all)
  expect build(place, 1) == build(place, 1)
  expect build(place, 1) != build(place, 2)
}
