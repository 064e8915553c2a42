test "a beat that's under way keeps its length when the tempo changes" {
  var playhead = Playhead.after(0)
  expect playhead.advance(100ms, 60, 8, none) == Onset { beat: 0, lands_in: 600ms }
  for _ in 0..9 { expect playhead.advance(100ms, 480, 8, none) is none }
  expect playhead.position() == 1.0
  expect playhead.advance(25ms, 480, 8, none) == Onset { beat: 1, lands_in: 62_500us }
  expect playhead.position().to_fixed(2) == "1.20"
}

data Frame { gap_ms: Int, tempo: Tempo } where 1 <= gap_ms <= 5000

test "whatever the frames and the tempo, the beats are heard in turn, and on time" (
  frames: List<Frame>,
) {
  // One beat and its breath make a loop of four, so that a few frames are enough to go round.
  var playhead = Playhead.after(0), now = 0s, heard = List<(Duration, Int)>()
  for frame in frames + frames + frames {
    gap = Duration.from_ms(frame.gap_ms)
    now += gap
    if playhead.advance(gap, frame.tempo, 1, none) is some(onset) {
      expect onset.lands_in > -15ms
      heard.push((now + max(onset.lands_in, 0s), onset.beat))
    }
  }

  expect heard.sorted().map(entry => entry.1) == List.filled_by(heard.size, turn => turn % 4)
}
