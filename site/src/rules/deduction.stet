// Decides whether a gallery is a fair puzzle: with enough bells, can its ghosts be known for sure?
//
// This has a search of its own, since it asks another question than cover.stet does. That one knows
// only the clues, and stops at the first team that fits them. This one knows the real ghosts, and
// goes through every way to explain what they watch, even with fewer ghosts or any gazes. Asking
// cover.stet to do without each ghost in turn would do too, but builds the large rooms more slowly.
import ./cover { Suspect }
import ./gallery { Gallery }
import ./sight { Gaze, Ghost }
import ./tile { Tile }
import ./tile_set { TileSet }

part lemmas/deduction

// Whether the gallery's ghosts are the only ones of their number, or of any smaller number, that
// would watch exactly the same tiles.
pub spec fn is_fair(gallery: Gallery) -> Bool {
  every guess: List<Ghost> {
    if guess.size <= gallery.ghosts.size and fits_everywhere(guess, gallery) {
      includes(guess, gallery.ghosts)
    }
  }
}

// Whether a guess would still fit with a clue on every open tile.
pub spec fn fits_everywhere(guess: [Ghost], gallery: Gallery) -> Bool {
  (every ghost in guess { gallery.floor.is_open(ghost.tile) }) and every tile: Tile {
    if gallery.floor.is_open(tile) {
      sight.is_seen(tile, guess, gallery.floor.pillars) == gallery.is_watched(tile)
    }
  }
}

pub spec fn includes(guess: [Ghost], ghosts: [Ghost]) -> Bool {
  every ghost in ghosts { guess.has(ghost) }
}

pub fn has_one_answer(gallery: Gallery) -> Bool {
  claim if result { is_fair(gallery) }

  watched = gallery.floor.open_tiles().filter(tile => gallery.is_watched(tile))
  suspects = find_suspects(gallery, watched)
  spec unsorted = watched

  // Starting with the tiles that fewest suspects see keeps the search narrow.
  tiles = watched.sorted_by(tile => suspects.count(suspect => suspect.seen.has(tile)))
  prove every guess: List<Ghost> {
    if guess.size <= gallery.ghosts.size and fits_everywhere(guess, gallery) {
      is_in_reach(guess, gallery.ghosts.size, suspects, [], tiles)
    }
  } by {
    starts_in_reach(guess, gallery, unsorted, suspects, tiles)
  }

  not has_rival(gallery.ghosts, suspects, [], tiles)
}

// The ghosts that no statue could rule out, since all that each would see is really watched.
fn find_suspects(gallery: Gallery, watched: [Tile]) -> List<Suspect> {
  claim has_all_sights(result, gallery, watched)
  claim every ghost: Ghost {
    if is_plausible(ghost, gallery, watched) { is_listed(ghost, result) }
  }

  pillars = gallery.floor.pillars
  unwatched = gallery.floor.open_tiles().filter(tile => not watched.has(tile))
  var suspects = List<Suspect>()
  for i, tile in watched {
    invariant has_all_sights(suspects, gallery, watched)
    invariant every ghost: Ghost {
      if is_plausible(ghost, gallery, watched) and watched[..i].has(ghost.tile) {
        is_listed(ghost, suspects)
      }
    }

    for j, gaze in Gaze.all {
      invariant every other: Ghost {
        if is_plausible(other, gallery, watched)
            and (watched[..i].has(other.tile) or (other.tile == tile and Int(other.gaze) < j)) {
          is_listed(other, suspects)
        }
      }

      ghost = Ghost { tile, gaze }
      if unwatched.any(other => ghost.sees(other, pillars)) { continue }
      seen = TileSet.of(watched.filter(other => ghost.sees(other, pillars)))
      suspects.push(Suspect { ghost, seen })
    }
  }

  suspects
}

// Whether `chosen` can be made into an answer other than the true one.
fn has_rival(truth: [Ghost], suspects: [Suspect], chosen: [Ghost], unexplained: [Tile]) -> Bool {
  claim result or every guess: List<Ghost> {
    if is_in_reach(guess, truth.size, suspects, chosen, unexplained) { includes(guess, truth) }
  }

  next = unexplained.first() else return not truth.all(ghost => chosen.has(ghost))
  if chosen.size == truth.size { return false }

  for i, suspect in suspects {
    invariant every guess: List<Ghost> {
      if is_in_reach(guess, truth.size, suspects, chosen, unexplained)
          and not includes(guess, truth) {
        every tried in suspects[..i] {
          not (tried.seen.has(next) and is_unchosen(tried.ghost, guess, chosen))
        }
      }
    }

    if not suspect.seen.has(next) { continue }
    rest = unexplained.filter(tile => not suspect.seen.has(tile))
    more = chosen + [suspect.ghost]
    if has_rival(truth, suspects, more, rest) { return true }
    prove every guess: List<Ghost> {
      if is_in_reach(guess, truth.size, suspects, chosen, unexplained)
          and is_unchosen(suspect.ghost, guess, chosen) {
        includes(guess, truth)
      }
    } by {
      stays_in_reach(guess, truth.size, suspects, i, chosen, more, unexplained, rest)
    }
  }

  false
}
