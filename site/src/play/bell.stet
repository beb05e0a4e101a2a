// Ringing the bell, which takes no presses while it swings, so that a double click spends only one.
import ../sound
import ./moves

const swing_time = 500ms

pub action ring() {
  skip if running

  if not moves.make(it => it.ring()) { return }
  sound.bell()
  await sleep(swing_time)
}

// A player who has set out or moved a statue means their next press, however soon it comes.
internal fn make_ready() { ring.stop() }
