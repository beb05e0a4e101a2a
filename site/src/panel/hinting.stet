// The Hint button, and the hint in words.
import icons { Icon }
import ../play/hints
import ../rules/hint { Hint }
import ../rules/sight { Ghost }

pub view HintControls() {
  <div class="hinting">
    <button on.click={hints.ask()}><Icon name={icons.lightbulb}/>"Hint"</button>
    <p aria-live="polite">
      if hints.shown is some(shown) { {in_words(shown)} }
    </p>
  </div>
}

fn in_words(shown: Hint) -> Text {
  match shown {
    :wrong_mark(mark) => "Your mark on {describe(mark)}, is wrong."
    :sure_ghost(ghost, none) => "There's sure to be a ghost on {describe(ghost)}."
    :sure_ghost(ghost, some(spare)) => "There's sure to be a ghost on {describe(ghost)}. Move your mark from {spare.tile.name()} to there."

    // Only a save that has been tampered with can have such a gallery.
    :tiles_to_test([]) => "Several answers fit, and no bell can tell them apart."
    :tiles_to_test(tiles) =>
      "In doubt, so worth a test: {tiles.map(tile => tile.name()).join(", ")}."
    :certain => "Your marks are certain."
  }
}

fn describe(ghost: Ghost) -> Text { "{ghost.tile.name()}, looking {ghost.gaze.name}" }
