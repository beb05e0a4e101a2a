import random
import ./helpers { at, ghost_at, tested, tiles, vestibule }
import ./sight { Gaze }

// A slow model, which lists every answer with its ghosts in reading order. It's for rooms that have
// one or two ghosts, or many clues.
pub fn list_answers(visit: Game) -> List<List<Ghost>> {
  plan = visit.gallery.floor
  var singles = List<Ghost>()
  for spot in plan.open_tiles() {
    for gaze in visit.room.gazes() {
      ghost = Ghost { tile: spot, gaze }
      if ghost.sees(plan.entrance, plan.pillars) or ghost.sees(plan.door, plan.pillars) { continue }
      if visit.clues.all(clue => clue.is_watched or not ghost.sees(clue.tile, plan.pillars)) {
        singles.push(ghost)
      }
    }
  }

  watched = visit.clues.filter(clue => clue.is_watched).map(clue => clue.tile)
  choices(singles, visit.room.ghosts, watched, plan.pillars)
    .map(answer => answer.sorted_by(ghost => (ghost.tile.y, ghost.tile.x)))
}

// Each ghost that sees the first unexplained tile is tried, and then left out of the later tries.
fn choices(singles: [Ghost], size: Int, unexplained: [Tile], pillars: [Tile]) -> List<List<Ghost>> {
  if size == 0 {
    return if unexplained.is_empty() { [[]] } else { [] }
  }

  var all = List<List<Ghost>>(), untried: List<Ghost> = copy singles
  for first in singles {
    if unexplained.first() is some(spot) and not first.sees(spot, pillars) { continue }
    untried.retain(other => other != first)
    elsewhere = if size == 1 { [] } else { untried.filter(other => other.tile != first.tile) }
    rest = unexplained.filter(spot => not first.sees(spot, pillars))
    for others in choices(elsewhere, size - 1, rest, pillars) { all.push([first] + others) }
  }

  all
}

pub fn in_words(ghosts: [Ghost]) -> Text {
  ghosts.map(ghost => "{ghost.tile.name()} {ghost.gaze.name}").join(" with ")
}

// A game with clues on random tiles, and enough of them that its answers can be listed.
pub fn half_solved(place: Room, seed: Int) -> Game {
  var rng = random.new(seed)
  visit = Game(place, seed)
  spots = visit.gallery.floor.open_tiles()
  least = if place.ghosts <= 2 { 4 * place.ghosts - 4 } else { spots.size * place.ghosts / 6 }
  chosen = rng.sample(spots, rng.between(least, max(least, spots.size / 3) + 8))
  tested(visit, chosen.map(spot => spot.name()).join(","))
}

test "the first bell leaves five answers, and testing F4 leaves one" {
  visit = tested(vestibule(), "B4 D3 F2")
  expect list_answers(visit).map(in_words).sorted()
    == ["A5 east", "B1 south", "D3 west", "E4 west", "F4 west"]
  lineup = Lineup(Evidence.of(visit))
  expect not lineup.has_one_answer() and lineup.sure_ghosts().is_empty()
  expect lineup.find(:having(ghost_at("B1", :south))) is not none
  expect lineup.find(:having(each(ghost_at("C2", :south), ghost_at("C5", :north)))) is none

  solved = Lineup(Evidence.of(tested(visit, "F4")))
  expect solved.has_one_answer() and solved.sure_ghosts() == [ghost_at("F4", :west)]
  expect solved.tiles_in_doubt().is_empty()
}

test "three bells leave four answers in the Orangery" {
  visit = tested(Game(:orangery, 1), "B1 H1 A3 I4 G6, D3 F4 C5 A6 I7, C2 I2 H3 B4 E5")
  expect list_answers(visit).map(in_words).sorted() == [
    "D3 south with A5 north",
    "D3 south with B4 north",
    "E3 west with E5 west",
    "F3 west with E5 west",
  ]
}

test "the search agrees with a list of every answer" (place: Room, seed: Int) {
  set_time_limit(240s)
  visit = half_solved(place, seed)
  (answers, lineup, plan) = (list_answers(visit), Lineup(Evidence.of(visit)), visit.gallery.floor)
  expect lineup.has_one_answer() == (answers.size == 1)
  expect Set.of(lineup.sure_ghosts())
    == Set.of(answers[0].filter(ghost => answers.all(answer => answer.has(ghost))))

  spots = plan.open_tiles()
  seen = spots.filter(spot => answers.any(answer => is_seen(spot, answer, plan.pillars)))
  unseen = spots.filter(spot => answers.any(answer => not is_seen(spot, answer, plan.pillars)))
  expect lineup.tiles_that_may_be(true) == seen and lineup.tiles_that_may_be(false) == unseen
  expect lineup.tiles_in_doubt() == seen.filter(spot => unseen.has(spot))

  used = Set.of(answers.flat_map(answer => answer))
  for ghost in plan.tiles().flat_map(tile => Gaze.all.map(gaze => Ghost { tile, gaze })) {
    found = lineup.find(:having(ghost))
    expect (found is not none) == used.has(ghost)
    if found is some(answer) {
      expect answer.has(ghost) and answers.has(answer.sorted_by(it => (it.tile.y, it.tile.x)))
    }
  }
}
