// Asking for a hint, and the one that's on the screen.
import widgets/dialog
import ../rules/game { Game }
import ../rules/hint { Hint }
import ./answers
import ./moves
import ./play

live next_hint = hint.choose(answers.lineup, play.game.marks)
pub var shown: Hint? = none

pub action ask() {
  skip if running

  // A hint may have nothing to save, and then wouldn't find out that this tab has fallen behind.
  play.catch_up()
  if play.game.has_set_off { return }
  if @next_hint != :certain and play.game.can_earn_third_star() {
    asked_about = (play.game.room, play.game.seed)
    is_accepted = await dialog.confirm(
      "Take a hint?",
      detail: "It gives up this game's third star. Stars that you've already won are kept.",
      accept: "Take the hint",
      decline: "Not now",
    )

    // Another tab may have played on while the question was open.
    play.catch_up()
    is_same_gallery = (play.game.room, play.game.seed) == asked_about
    if not is_accepted or play.game.has_set_off or not is_same_gallery { return }
  }

  if @next_hint != :certain { moves.make(it => it.take_hint()) }
  if @next_hint == :certain or play.game.is_hinted { @shown = @next_hint }
}

internal fn hide_if_stale(before: Game, after: Game) {
  if not hint.outlasts(before, after) { @shown = none }
}
