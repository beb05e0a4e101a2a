// The controls for setting out statues and ringing the bell.
import icons { Icon }
import ../board/figures { Angel, Miniature }
import ../play/bell
import ../play/moves
import ../play/play
import ../rules/game { Game }

pub view BellControls() {
  live in_hand = play.game.statues_in_hand()

  <BellButton/>
  <p role="status">{report(play.game)}</p>
  <div class="hand">
    <div role="img" aria-label="{@in_hand.with_noun("statue", "statues")} in hand">
      for i in 0..play.game.room.statues {
        <Miniature class.gone={i >= @in_hand}><Angel/></Miniature>
      }
    </div>
    <button
      class="ghost small"
      disabled={play.game.statues.is_empty()}
      on.click={moves.make(it => it.gather_statues())}
    >
      "Gather"
    </button>
  </div>
  <p class="instructions">
    "Tap a tile to set out a statue, and again to pick it up. With none in hand, a tap fetches one from the floor. Once a wedge takes shape, go and mark its ghost."
  </p>
}

// A pointer or Space clicks as it's let go, when a bell that it found swinging may have stopped.
view BellButton() {
  var was_pressed_too_soon = false

  <button
    class="primary large"
    disabled={not play.game.can_ring()}
    on.pointerdown={@was_pressed_too_soon = bell.ring.running}
    on.keydown.space={if event.repeat or bell.ring.running { event.prevent_default() }}
    on.click={
      has_pointer = event.click_count > 0
      if not (has_pointer and @was_pressed_too_soon) { bell.ring() }
    }
  >
    <Icon name={icons.bell_ring}/>"Ring the bell"
  </button>
}

fn report(game: Game) -> Text {
  if game.statues.is_empty() {
    return "Set out statues wherever you think a ghost may be looking."
  }

  advice = if game.can_ring() { "" } else { " Put one on an untested tile to ring again." }
  if game.statues.any(statue => statue.pose == :waiting) {
    untested = game.statues.count(statue => game.clue_at(statue.tile) is none)
    return "The next bell will test {untested.with_noun("new tile", "new tiles")}.{advice}"
  }

  frozen = game.statues.count(statue => statue.pose == :frozen)
  "Of the statues on the floor, {frozen} froze and {game.statues.size - frozen} shuffled forward.{advice}"
}
