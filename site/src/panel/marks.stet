// The controls for marking where each ghost stands and looks.
import icons { Icon }
import ../play/answers
import ../play/moves
import ../play/play
import ../rules/evidence { Evidence }
import ../rules/game { Game }
import ../rules/theory

pub view MarkControls() {
  <div class="marking">
    <Compass/>
    <div role="status">
      <strong>"{play.game.marks.size} of {play.game.room.ghosts} marked."</strong>
      " {report(play.game, answers.has_one_answer)}"
    </div>
  </div>
  <p class="instructions">
    "Tap a tile to mark a ghost, tap again to turn it, and drag to move it. A ghost sees a right-angled wedge, but not behind pillars."
  </p>
}

view Compass() {
  live current = play.game.marks.last()

  <div class="compass" role="group" aria-label="The current mark">
    for gaze in play.game.room.gazes() {
      <button
        class="icon"
        aria-label="Look {gaze.name}"
        aria-pressed={@current?.gaze == gaze}
        disabled={@current is none}
        style.grid-column={gaze.dx + 2}
        style.grid-row={gaze.dy + 2}
        style.--turn="{Int(gaze) * 45}deg"
        on.click={moves.make(it => it.aim_mark(gaze))}
      >
        <Icon name={icons.arrow_up}/>
      </button>
    }
    <button
      class="icon ghost erase"
      aria-label="Erase the mark"
      disabled={@current is none}
      on.click={moves.make(it => it.erase_mark())}
    >
      <Icon name={icons.eraser}/>
    </button>
  </div>
}

fn report(game: Game, has_one_answer: Bool) -> Text {
  if game.clues.is_empty() { return "Ring the bell for clues to test your marks against." }

  (unexplained, contradicted) =
    (theory.count(game, :unexplained), theory.count(game, :contradicted))
  var faults = List<Text>()
  if unexplained > 0 {
    faults.push("{unexplained.with_noun("watched tile is", "watched tiles are")} unexplained.")
  }

  if contradicted > 0 {
    faults.push("{contradicted.with_noun("safe tile is", "safe tiles are")} in a mark's sight.")
  }

  if not faults.is_empty() { return faults.join(" ") }
  if Evidence.of(game).accepts(game.marks) {
    return if has_one_answer {
      "Your marks are certain."
    } else {
      "Your marks fit, but so would others."
    }
  }

  floor = game.gallery.floor
  var in_sight = List<Text>()
  if theory.is_suspected(game, floor.entrance) { in_sight.push("the entrance") }
  if theory.is_suspected(game, floor.door) { in_sight.push("the door") }
  if game.marks.size < game.room.ghosts or in_sight.is_empty() { return "Every clue fits so far." }
  "Your marks fit the clues, but see {in_sight.join(" and ")}, which no ghost does."
}
