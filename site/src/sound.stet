// The bell and the other sounds, which are all made from sine waves that die away.
import storage
import ./speaker { Speaker, Tone }

// A bell's overtones, as multiples of its pitch, with how loud each is.
const overtones = [(0.5, 0.5), (1.0, 1.0), (1.19, 0.5), (2.0, 0.4), (2.74, 0.2), (4.07, 0.1)]
const fanfare = [523.25, 659.25, 783.99, 1046.5]

live muting = storage.slot("is-muted", false)
pub live is_muted = @muting.value

pub fn toggle() { @muting.set(not @is_muted) }

pub fn bell() {
  for (ratio, strength) in overtones { tone(587.0 * ratio, 0.1 * strength, 2.4 / ratio.sqrt()) }
}

pub fn footstep() { tone(170.0, 0.2, 0.09) }

pub fn outcome(stars: Int) {
  if stars == 0 {
    for pitch in [196.0, 207.65, 277.18, 1568.0] { tone(pitch, 0.08, 2.0) }
  } else {
    for i in 0..=stars { tone(fanfare[i], 0.12, 1.4, delay: 0.18 * F64(i)) }
  }
}

fn tone(pitch: F64, volume: F64, seconds: F64, delay: F64 = 0.0) {
  if not @is_muted { Speaker.play(Tone { pitch, volume, seconds, delay }) }
}
