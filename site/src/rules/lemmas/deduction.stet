// Why the search for a second answer misses none. Any guess that fits is in the search's reach at
// the start, and stays so each time that the search chooses one of its ghosts.
part of deduction

spec fn is_plausible(ghost: Ghost, gallery: Gallery, watched: [Tile]) -> Bool {
  watched.has(ghost.tile) and every tile: Tile {
    if gallery.floor.is_open(tile) and ghost.sees(tile, gallery.floor.pillars) { watched.has(tile) }
  }
}

spec fn is_listed(ghost: Ghost, suspects: [Suspect]) -> Bool {
  any suspect in suspects { suspect.ghost == ghost }
}

// Whether each suspect's `seen` has every watched tile that its ghost sees.
spec fn has_all_sights(suspects: [Suspect], gallery: Gallery, watched: [Tile]) -> Bool {
  every suspect in suspects {
    every tile in watched {
      if suspect.ghost.sees(tile, gallery.floor.pillars) { suspect.seen.has(tile) }
    }
  }
}

// Whether the search could choose this ghost, and would then count the tile as explained.
spec fn explains(ghost: Ghost, tile: Tile, suspects: [Suspect]) -> Bool {
  is_listed(ghost, suspects) and every suspect in suspects {
    if suspect.ghost == ghost { suspect.seen.has(tile) }
  }
}

spec fn is_unchosen(ghost: Ghost, guess: [Ghost], chosen: [Ghost]) -> Bool {
  guess.has(ghost) and not chosen.has(ghost)
}

spec fn count_unchosen(guess: [Ghost], chosen: [Ghost]) -> Int {
  guess.count(ghost => not chosen.has(ghost))
}

// Whether the rest of a guess fits within the limit, and explains all of the tiles that are left.
spec fn is_in_reach(
  guess: [Ghost],
  limit: Int,
  suspects: [Suspect],
  chosen: [Ghost],
  tiles: [Tile],
) -> Bool {
  includes(guess, chosen)
    and chosen.size + count_unchosen(guess, chosen) <= limit
    and every tile in tiles {
      any ghost in guess { not chosen.has(ghost) and explains(ghost, tile, suspects) }
    }
}

proof fn starts_in_reach(
  guess: [Ghost],
  gallery: Gallery,
  watched: [Tile],
  suspects: [Suspect],
  tiles: [Tile],
) {
  require guess.size <= gallery.ghosts.size and fits_everywhere(guess, gallery)
  require every tile: Tile {
    watched.has(tile) == (gallery.floor.is_open(tile) and gallery.is_watched(tile))
  }

  require every tile in tiles { watched.has(tile) }
  require has_all_sights(suspects, gallery, watched)
  require every ghost: Ghost {
    if is_plausible(ghost, gallery, watched) { is_listed(ghost, suspects) }
  }

  claim is_in_reach(guess, gallery.ghosts.size, suspects, [], tiles)

  prove every ghost in guess { is_plausible(ghost, gallery, watched) } by {
    // This is why the search only has to look for ghosts on watched tiles.
    sight.a_ghost_watches_its_own_tile(ghost, gallery.floor.pillars)
  }
}

proof fn stays_in_reach(
  guess: [Ghost],
  limit: Int,
  suspects: [Suspect],
  choice: Int,
  chosen: [Ghost],
  more: [Ghost],
  tiles: [Tile],
  rest: [Tile],
) {
  require is_in_reach(guess, limit, suspects, chosen, tiles)
  require 0 <= choice < suspects.size and is_unchosen(suspects[choice].ghost, guess, chosen)
  require more == chosen + [suspects[choice].ghost]
  require every tile in rest { tiles.has(tile) and not suspects[choice].seen.has(tile) }
  claim is_in_reach(guess, limit, suspects, more, rest)
}
