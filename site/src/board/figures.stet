// The game's pieces and signs. Each is drawn at the origin, to fit a tile that's 100 wide.
import ../rules/statues { Pose }
import ../rules/theory { Fit }

// A marble angel. A frozen one hides its face in its hands.
pub view Angel(pose: Pose = :waiting, is_gilded: Bool = false) {
  <g class="angel" class.gilded={is_gilded} class.frozen={pose == :frozen}>
    <ellipse class="shadow" cy="30" rx="29" ry="10"/>
    <path class="wing" d="M -6 -20 C -14 -42 -31 -48 -34 -36 Q -38 -12 -27 12 L -23 1 L -19 7 Z"/>
    <path class="wing" d="M 6 -20 C 14 -42 31 -48 34 -36 Q 38 -12 27 12 L 23 1 L 19 7 Z"/>
    <path
      class="folds"
      d="M -27 -33 q -3 14 1 26 M -20 -28 q -2 10 0 18 M 27 -33 q 3 14 -1 26 M 20 -28 q 2 10 0 18"
    />
    <path class="wing" d="M -22 22 v 8 a 22 7 0 0 0 44 0 v -8 Z"/>
    <path class="robe" d="M -12 -20 Q 0 -28 12 -20 Q 11 2 20 23 Q 0 31 -20 23 Q -11 2 -12 -20 Z"/>
    <path class="folds" d="M -6 3 l -4 19 M 0 5 v 19 M 6 3 l 4 19"/>
    <circle class="robe" cy="-33" r="11"/>
    if pose == :frozen {
      <path
        class="robe"
        d="M -15 -11 L -8 -36 q 4 -4 8 0 L -7 -8 Z M 15 -11 L 8 -36 q -4 -4 -8 0 L 7 -8 Z"
      />
    } else {
      <path
        class="folds"
        d="M -7 -33 q 2 3 5 0 M 2 -33 q 3 3 5 0 M -11 -9 l 5 3 l 6 -9 l 6 9 l 5 -3"
      />
    }
  </g>
}

// An eye for a tile where a statue froze, and footprints for one where it crept.
pub view ClueSign(is_watched: Bool) {
  <rect
    class={if is_watched { "frost" } else { "dust" }}
    x="-46"
    y="-46"
    width="92"
    height="92"
    rx="10"
  />
  <Emblem is_watched={is_watched}/>
}

// A ghost that stands on a clue holds this up, below its eyes and above its arrow.
pub view ClueTag(is_watched: Bool) {
  <g transform="translate(0 23) scale(0.8)">
    <rect class="tag" x="-28" y="-22" width="56" height="44" rx="14"/>
    <Emblem is_watched={is_watched}/>
  </g>
}

view Emblem(is_watched: Bool) {
  if is_watched {
    <path class="eye" d="M -22 0 Q 0 -23 22 0 Q 0 23 -22 0 Z"/>
    <circle class="iris" r="6.5"/>
  } else {
    <g class="footprints">
      <path d="M -15 10 c -6 -26 15 -26 10 0 Z m 0 4 a 5 7 0 0 0 10 0 Z"/>
      <path d="M 5 -2 c -5 -26 16 -26 10 0 Z m 0 4 a 5 7 0 0 0 10 0 Z"/>
    </g>
  }
}

// A badge for a clue that the player's marks don't account for.
pub view FitBadge(fit: Fit) {
  if fit == :fits { return }
  <g class="badge-{fit.name}">
    <circle r="15"/>
    <text y="8">
      if fit == :unexplained { "?" } else { "!" }
    </text>
  </g>
}

// A beam can graze a tile, so this dot settles whether the tile's center is in it.
pub view SightDot() { <circle class="sight-dot" r="7"/> }

// A warning on a tile of the path that the player has reason to fear.
pub view RiskRing() { <circle class="risk-ring" r="30"/> }

// Puts a badge on a ghost's rim, between two of the places where its arrow can be.
pub const beside_arrows = "translate(49 -20) scale(0.85)"

// It takes its color from what's around it.
pub view Tick() {
  <circle class="tick-badge" r="18"/>
  <path class="tick" d="M -9 0 l 6 7 l 12 -14"/>
}

pub view FoundRing() {
  <g class="found-ring">
    <circle class="rim" r="46"/>
    <g transform={beside_arrows}><Tick/></g>
  </g>
}

// Shows a figure outside the board, as large as a line of text is high.
pub view Miniature(children: view(), ...svg) {
  <svg class="miniature" viewBox="-50 -52 100 100" aria-hidden="true" ...>children()</svg>
}
