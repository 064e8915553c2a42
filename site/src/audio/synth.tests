import ./listening { concert_pitches, loudest_note, strength }

const clatter: List<Sound> = [
  :clank(:one), :clank(:two), :clank(:three), :plop, :splash, :knock, :thump,
]

test "each pan rings at its concert pitch" {
  note = Note.all[each(0..10)]
  samples = render(:ring(note))[..22_050]
  pitch = concert_pitches[Int(note)]
  expect loudest_note(samples) == Int(note)
  expect strength(samples, pitch) > 4.0 * strength(samples, pitch * 1.02)
  expect strength(samples, pitch) > 4.0 * strength(samples, pitch * 0.98)
}

test "the clatter can't be taken for a note" {
  for sound in clatter {
    expect concert_pitches.all(pitch => strength(render(sound), pitch) < 0.02)
  }
}

test "every sound can be heard, doesn't clip, and begins and ends in silence" {
  for sound in clatter + Note.all.map(note => Sound.ring(note)) {
    samples = render(sound)
    expect samples.any(sample => sample.abs() > 0.05) and samples.all(sample => sample.abs() < 0.7)
    expect samples.first() == 0.0 and samples.last() == 0.0
  }
}
