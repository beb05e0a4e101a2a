import random
import ./game { Game }
import ./helpers { ghost_at, tested, tiles, vestibule }
import ./room { Room }
import ./sight { is_seen }

fn hint_for(visit: Game, marks: [Ghost]) -> Hint { choose(Lineup(Evidence.of(visit)), marks) }

fn to_test(names: Str) -> Hint { :tiles_to_test(tiles(names)) }

test "hints lead through the Vestibule" {
  first = tested(vestibule(), "B4 D3 F2")
  expect hint_for(first, []) == to_test("A1 G1 B2 A3 A6")
  second = tested(first, "A1 G1 B2 A3 A6")
  expect hint_for(second, [ghost_at("E4", :west)]) == :wrong_mark(ghost_at("E4", :west))
  expect hint_for(second, []) == to_test("B1 A2 C2 F4 D5")
  third = tested(second, "B1 A2 C2 F4 D5")
  expect hint_for(third, []) == :sure_ghost(ghost_at("F4", :west), none)
  expect hint_for(third, [ghost_at("F4", :south)]) == :wrong_mark(ghost_at("F4", :south))
  expect hint_for(third, [ghost_at("F4", :west)]) == :certain
}

test "if there are fewer tiles in doubt than statues, they're all given" {
  visit = tested(Game(:cloister, 1), "F1 A3 G4 D5 F7, A1 C3 E3 B4 A5")
  expect evidence.list_answers(visit).size == 4
  expect hint_for(visit, [ghost_at("A6", :northwest)]) == to_test("A6 A7")
}

test "the first wrong mark is named, and marks from different answers aren't wrong" {
  visit = tested(Game(:orangery, 1), "B1 H1 A3 I4 G6, D3 F4 C5 A6 I7, C2 I2 H3 B4 E5")
  (early, late) = (ghost_at("A1", :south), ghost_at("G7", :south))
  expect hint_for(visit, each([early, late], [late, early])) == :wrong_mark(early)
  expect hint_for(visit, [ghost_at("D3", :south), ghost_at("E5", :west)])
    == to_test("D1 D2 E2 E3 F7")
}

// Does as the hint says, by a player's own moves.
fn follow(hint: Hint, edit visit: Game) {
  match hint {
    :wrong_mark(mark) => {
      visit.choose_mark(mark.tile)
      visit.erase_mark()
    }
    :sure_ghost(ghost, spare) => {
      if spare is some(mark) {
        visit.carry_mark(mark.tile, ghost.tile)
      } else {
        visit.mark(ghost.tile)
      }

      visit.aim_mark(ghost.gaze)
    }
    :tiles_to_test(spots) => visit = tested(visit, spots.map(spot => spot.name()).join(" "))
    :certain => return
  }
}

test "hints lead through the Hall of Eyes" {
  set_time_limit(120s)
  var visit = Game(:hall_of_eyes, 1), tests = List<Hint>(), named = List<Text>()
  loop {
    hint = hint_for(visit, visit.marks)
    match hint {
      :sure_ghost(ghost, none) => named.push("{visit.bells} {evidence.in_words([ghost])}")
      :certain => break
      else => tests.push(hint)
    }

    follow(hint, edit visit)
  }

  expect tests.size == 6
    and tests[..3]
      == ["B1 E1 E4 K4 A6 G7 D9", "K1 A3 I3 C5 H5 K7 A9", "C2 F2 D3 G4 F5 J5 E6"].map(to_test)
  expect named == ["3 G4 northeast", "5 C5 north", "5 E6 southwest", "6 C4 southwest", "6 H8 south"]
}

// Marks some ghosts that fit the clues, each perhaps from another answer, and now and then any
// ghost.
fn with_marks(start: Game, answers: [List<Ghost>], seed: Int) -> Game {
  var visit = copy start, rng = random.new(seed)
  spots = visit.gallery.floor.open_tiles()
  for _ in 0..rng.below(3 * visit.room.ghosts) {
    likely = answers[rng.below(answers.size)][rng.below(visit.room.ghosts)]
    spot = if rng.below(8) == 0 { spots[rng.below(spots.size)] } else { likely.tile }
    visit.mark(spot)
    visit.choose_mark(spot)
    visit.aim_mark(likely.gaze)
  }

  visit
}

// A slow model, from a list of every answer.
fn plain_hint(visit: Game, answers: [List<Ghost>]) -> Hint {
  plan = visit.gallery.floor
  marks = plan.tiles().filter_map(spot => visit.mark_at(spot))
  for mark in marks {
    if not answers.any(answer => answer.has(mark)) { return :wrong_mark(mark) }
  }

  for ghost in answers[0] {
    if marks.has(ghost) or not answers.all(answer => answer.has(ghost)) { continue }
    if marks.size < visit.room.ghosts { return :sure_ghost(ghost, none) }
    return :sure_ghost(ghost, marks.first_where(mark => answers.any(it => not it.has(mark))))
  }

  if answers.size == 1 { return :certain }
  doubtful = plan.open_tiles().filter(spot => {
    0 < answers.count(answer => is_seen(spot, answer, plan.pillars)) < answers.size
  })

  var picks = List<Tile>()
  while picks.size < min(visit.room.statues, doubtful.size) {
    var best = doubtful[0], best_distance = 0
    for spot in doubtful {
      var distance = 99
      for other in plan.tiles() {
        is_known = visit.clue_at(other) is not none or other == plan.entrance or other == plan.door
        if is_known or picks.has(other) {
          distance = min(distance, (spot.x - other.x).abs() + (spot.y - other.y).abs())
        }
      }

      if distance > best_distance { (best, best_distance) = (spot, distance) }
    }

    picks.push(best)
  }

  :tiles_to_test(picks.sorted_by(spot => (spot.y, spot.x)))
}

test "a hint agrees with a list of every answer" (place: Room, seed: Int) {
  set_time_limit(240s)
  start = evidence.half_solved(place, seed)
  answers = evidence.list_answers(start)
  for round in 0..6 {
    visit = with_marks(start, answers, seed ^ round)
    expect hint_for(visit, visit.marks) == plain_hint(visit, answers)
  }
}

test "following hints ends in the true ghosts, whatever was marked" (place: Room, seed: Int) {
  set_time_limit(240s)
  start = if seed % 2 == 0 { Game(place, seed) } else { evidence.half_solved(place, seed) }
  lineup = Lineup(Evidence.of(start))
  guesses = start.gallery.floor.open_tiles()[..12].filter_map(spot => lineup.find(:seeing(spot)))
  var visit = with_marks(start, guesses + [start.gallery.ghosts], seed)
  for _ in 0..100 {
    hint = hint_for(visit, visit.marks)
    if hint == :certain { break }
    follow(hint, edit visit)
  }

  expect hint_for(visit, visit.marks) == :certain
  expect Set.of(visit.marks) == Set.of(start.gallery.ghosts)
}
