// Decides whether a gallery is a fair puzzle: with enough bells, can its ghosts be known for sure?
import ./gallery { Gallery }
import ./sight { Gaze, Ghost }
import ./tile { Tile }

// A ghost that no statue could rule out, since everything that it would see is really watched.
type Suspect { ghost: Ghost, seen: Set<Tile> }

// Whether the gallery's ghosts are the only ones of their number, or of any smaller number, that
// would watch exactly the same tiles.
pub fn has_one_answer(gallery: Gallery) -> Bool {
  watched = gallery.floor.open_tiles().filter(tile => gallery.is_watched(tile))
  suspects = find_suspects(gallery, watched)

  // Starting with the tiles that fewest suspects see keeps the search narrow.
  tiles = watched.sorted_by(tile => suspects.count(suspect => suspect.seen.has(tile)))
  not has_rival(gallery.ghosts, suspects, [], tiles)
}

fn find_suspects(gallery: Gallery, watched: [Tile]) -> List<Suspect> {
  pillars = gallery.floor.pillars
  unwatched = gallery.floor.open_tiles().filter(tile => not watched.has(tile))
  var suspects = List<Suspect>()
  for tile in watched {
    for gaze in Gaze.all {
      ghost = Ghost { tile, gaze }
      if unwatched.any(other => ghost.sees(other, pillars)) { continue }
      seen = Set.of(watched.filter(other => ghost.sees(other, pillars)))
      suspects.push(Suspect { ghost, seen })
    }
  }

  suspects
}

// Whether `chosen` can be made into an answer other than the true one.
fn has_rival(truth: [Ghost], suspects: [Suspect], chosen: [Ghost], unexplained: [Tile]) -> Bool {
  next = unexplained.first() else return not truth.all(ghost => chosen.has(ghost))
  if chosen.size == truth.size { return false }

  for suspect in suspects {
    if not suspect.seen.has(next) { continue }
    rest = unexplained.filter(tile => not suspect.seen.has(tile))
    if has_rival(truth, suspects, chosen + [suspect.ghost], rest) { return true }
  }

  false
}
