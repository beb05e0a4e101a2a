import ./helpers { at, first_version_save }

test "salvaging a sound save loses nothing" (places: List<Room>) {
  set_time_limit(120s)
  var saved = Progress()
  for place in places {
    var visit = Game(place, 1)
    visit.set_out(at("A1"))
    visit.ring()
    saved =
      saved.plus(saved.entries_for_game(visit, saved.game_in(place)) else panic("it was seen"))
    saved = saved.plus([:won(place, Int(place) % 4)])
  }

  expect salvage(json.encode(saved)) == saved
}

test "a real save is read whole, and text that's no save isn't read" {
  expect read(first_version_save) == json.decode<Progress>(first_version_save)
  expect read(each("", "[]", first_version_save[..100])) is none
}

test "a hint is saved with its game, and a save from before hints has none" {
  var saved = read(first_version_save) else panic("that save is sound")
  earlier = saved.game_in(:vestibule) else panic("that save has a game")
  expect not earlier.is_hinted and earlier.can_earn_third_star()

  var hinted = copy earlier
  hinted.take_hint()
  saved = saved.plus(saved.entries_for_game(hinted, earlier) else panic("it was seen"))
  expect read(json.encode(saved))?.game_in(:vestibule) == hinted and hinted.is_hinted
}
