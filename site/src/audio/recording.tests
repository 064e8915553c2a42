import ../rules/kitchen { Layout }
import ./listening { loudest_note, samples_in }

// This takes 8 beats, and rings D, C, G and E on beats 1, 3, 5 and 7. With its breath, it's 12.
const swap = Setup {
  melody: [:c, :d, :e, :g],
  layout: Layout { stack_count: 1, height: 1 },
  routine: [:stack(:one), :rinse, :unstack(:one), :rinse],
}

test "the recording has the tune twice through, on the beat" {
  samples = samples_in(record(swap, 120))
  heard = [1, 3, 5, 7, 13, 15, 17, 19].map(beat => loudest_note(samples[beat * 22_050..][..8000]))
  expect heard == [1, 0, 4, 2, 1, 0, 4, 2]
  expect samples.all(sample => sample.abs() <= 30_000.0)
}

test "the header gives the file's true size and rate" {
  file = record(swap, 480)
  expect file.size == 44 + 2 * 242_550
  expect file.starts_with("RIFF") and file.le32(4) == u32(file.size - 8)
  expect file.le32(24) == 44_100 and file.le32(40) == u32(file.size - 44)
}
