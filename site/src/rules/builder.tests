// What the links to each room's first galleries open, a line for each. Players have shared these,
// so if the builder stops matching them, mend the builder.
const shared_galleries: Str = embed "shared_galleries.txt"
const shared_seeds = 30

test "a gallery is what its room promises" (place: Room, seed: Int) {
  set_time_limit(120s)
  built = build(place, seed)
  expect built.ghosts.size == place.ghosts
  expect built.ghosts.all(ghost => place.gazes().has(ghost.gaze))
  expect (built.floor.columns, built.floor.rows) == place.size
  expect 4 <= built.floor.pillars.size <= place.pillars
  expect deduction.has_one_answer(built) and deduction.is_only_answer(built)
}

test "a seed always gives the same gallery, and another seed gives another" {
  place = each(Room.all)
  expect build(place, 1) == build(place, 1)
  expect build(place, 1) != build(place, 2)
}

fn describe(place: Room, seed: Int) -> Text {
  built = build(place, seed)
  plan = built.floor
  way = "{plan.columns}x{plan.rows} {plan.entrance.name()} to {plan.door.name()}"
  pillars = plan.pillars.map(pillar => pillar.name()).sorted().join(" ")
  ghosts = built.ghosts.map(ghost => "{ghost.tile.name()} {ghost.gaze.name}").sorted().join(", ")
  "{place.name} {seed} | {way} | {pillars} | {ghosts}"
}

test "a link opens the gallery that it always has" {
  set_time_limit(120s)
  place = each(Room.all)
  seeds = List.filled_by(shared_seeds, i => i + 1) + [1_000_001, Int.min_value(), Int.max_value()]
  recorded = shared_galleries.lines().filter(line => line.starts_with("{place.name} "))
  expect recorded.size == seeds.size
  for i, seed in seeds { expect describe(place, seed) == recorded[i] }
}

// Whether a statue can get out unseen with every step taking it nearer to the door. This doesn't
// use the gallery's safe route, or the search that found it.
fn can_head_straight(built: Gallery) -> Bool {
  plan = built.floor
  safe = plan.open_tiles().filter(spot => not built.is_watched(spot))
  var reached = safe.filter(spot => spot == plan.entrance)
  for distance in reverse 0..plan.entrance.steps_to(plan.door) {
    nearer = safe.filter(spot => spot.steps_to(plan.door) == distance)
    reached = nearer.filter(spot => reached.any(other => other.steps_to(spot) == 1))
  }

  reached.has(plan.door)
}

test "heading straight for the door never works" {
  set_time_limit(120s)
  expect not can_head_straight(build(each(Room.all), each(1..=shared_seeds)))
}

// A gallery as the builder first draws it, which may not be good enough to keep.
fn draft(place: Room, seed: Int) -> Gallery {
  var rng = random.new(seed)
  loop {
    return haunt(draw_floor(place, edit rng), place, edit rng) else continue
  }
}

test "a draft needs a detour just when no straight way is safe" (place: Room, seed: Int) {
  set_time_limit(120s)
  drafted = draft(place, seed)
  expect needs_detour(drafted) == not can_head_straight(drafted)
}

test "the search for a second answer agrees with a slow model, in every room" {
  set_time_limit(120s)
  place = each(Room.all)
  drafts = List.filled_by(60, seed => draft(place, seed))
  for drafted in drafts {
    expect deduction.has_one_answer(drafted) == deduction.is_only_answer(drafted)
  }

  // Agreeing would show little if no draft had a second answer to find.
  if place.ghosts >= 3 { expect not drafts.all(deduction.has_one_answer) }
}

test "no shared gallery has a second answer" {
  set_time_limit(120s)
  expect deduction.is_only_answer(build(each(Room.all), each(1..=shared_seeds)))
}

test "every ghost watches at least four tiles that no other does" {
  set_time_limit(120s)
  built = build(each(Room.all), each(1..=shared_seeds))
  pillars = built.floor.pillars
  watchers = built.floor.open_tiles().map(spot => built.ghosts.filter(it => it.sees(spot, pillars)))
  for ghost in built.ghosts { expect watchers.count(those => those == [ghost]) >= 4 }
}
