// The controls for marking where each ghost stands and looks.
import icons { Icon }
import ../play
import ../rules/game { Game }
import ../rules/theory

pub view MarkControls() {
  <div class="marking">
    <Compass/>
    <div role="status">
      <strong>"{play.game.marks.size} of {play.game.room.ghosts} marked."</strong>
      " {report(play.game)}"
    </div>
  </div>
  <p class="hint">
    "Tap a tile to mark a ghost, tap again to turn it, and drag to move it. A ghost sees a right-angled wedge, but not behind pillars."
  </p>
}

view Compass() {
  live current = play.game.marks.last()

  <div class="compass" role="group" aria-label="The current mark">
    for gaze in play.game.room.gazes() {
      <button
        class="icon"
        aria-label="Look {gaze.name}"
        aria-pressed={@current?.gaze == gaze}
        disabled={@current is none}
        style.grid-column={gaze.dx + 2}
        style.grid-row={gaze.dy + 2}
        style.--turn="{Int(gaze) * 45}deg"
        on.click={play.make_move(it => it.aim_mark(gaze))}
      >
        <Icon name={icons.arrow_up}/>
      </button>
    }
    <button
      class="icon ghost erase"
      aria-label="Erase the mark"
      disabled={@current is none}
      on.click={play.make_move(it => it.erase_mark())}
    >
      <Icon name={icons.eraser}/>
    </button>
  </div>
}

fn report(game: Game) -> Text {
  if game.clues.is_empty() { return "Ring the bell for clues to test your marks against." }

  (unexplained, contradicted) =
    (theory.count(game, :unexplained), theory.count(game, :contradicted))
  var faults = List<Text>()
  if unexplained > 0 {
    faults.push("{unexplained.with_noun("watched tile is", "watched tiles are")} unexplained.")
  }

  if contradicted > 0 {
    faults.push("{contradicted.with_noun("safe tile is", "safe tiles are")} in a mark's sight.")
  }

  if faults.is_empty() { "Every clue fits so far." } else { faults.join(" ") }
}
