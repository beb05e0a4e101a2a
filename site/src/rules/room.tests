// The claims about stars and statues take their limits from this table, so they can't check it.
test "each room has its ghosts, gazes, statues and par" {
  expect Room.all.map(place => place.ghosts) == [1, 1, 2, 2, 3, 3, 4, 5]
  expect Room.all.map(place => place.gazes().size) == [4, 8, 4, 8, 4, 8, 8, 8]
  expect Room.all.map(place => place.statues) == [5, 5, 5, 6, 6, 6, 7, 7]
  expect Room.all.map(place => place.par) == [4, 4, 7, 6, 8, 9, 9, 10]
}
