// The gilded statue's walk, and what may be shown before it's over and after.
import ../rules/progress { Progress }
import ../rules/verdict
import ../sound
import ./moves
import ./play

const step_time = 300ms

pub type Stage = planning | walking | revealed

// How far the led statue has got, while it's on its way.
var steps_walked: Int? = none

pub live stage: Stage = match @steps_walked {
  some(_) => :walking
  none if play.game.has_set_off => :revealed
  none => :planning
}

// A game's stars are saved as its statue sets off, and showing them then would give the end away.
var progress_before_walk = Progress()
pub live shown_progress = if @stage == :walking { @progress_before_walk } else { play.progress }

pub live truth = if @stage == :revealed { verdict.truth(play.game) } else { none }
pub live is_caught = @stage == :revealed and not verdict.has_escaped(play.game)

// The led statue's position on its path.
pub live step =
  @steps_walked else (if play.game.has_set_off { verdict.last_step(play.game) } else { 0 })

// The outcome is settled as the statue sets off, and the walk only acts it out.
pub action set_off() {
  skip if running

  @progress_before_walk = play.progress
  if not moves.make(it => it.set_off()) { return }
  for position in 0..=verdict.last_step(play.game) {
    @steps_walked = position
    sound.footstep()
    await sleep(step_time)
  }

  @steps_walked = none
  sound.outcome(verdict.stars(play.game))
}

internal fn stop() {
  set_off.stop()
  @steps_walked = none
}
