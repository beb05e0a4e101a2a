// A speaker that keeps what it's given, for any test that says `with Speaker = Recorder {}`.
pub shared type Recorder { pub tones: List<Tone> = [] }

pub Recorder is Speaker {
  fn play(edit self, tone: Tone) { @tones.push(tone) }
}
