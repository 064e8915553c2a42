// An ear for the tests.
import math { tau }
import ./synth { sample_rate }

// The ten notes' frequencies, from a printed table.
pub const concert_pitches = [261.6, 293.7, 329.6, 349.2, 392.0, 440.0, 493.9, 523.3, 587.3, 659.3]

pub fn samples_in(file: [u8]) -> List<F64> {
  file[44..].chunks(2).map(pair => F64(i16.wrap(pair.le16(0) else panic("half a sample"))))
}

// The amplitude of one frequency in the samples.
pub fn strength(samples: [F64], frequency: F64) -> F64 {
  var along = 0.0, across = 0.0
  for i, sample in samples {
    angle = tau * frequency * F64(i) / F64(sample_rate)
    along += sample * angle.cos()
    across += sample * angle.sin()
  }

  2.0 * along.hypot(across) / F64(samples.size)
}

// Which of the ten notes is strongest, from 0.
pub fn loudest_note(samples: [F64]) -> Int {
  strengths = concert_pitches.map(pitch => strength(samples, pitch))
  strengths.find_where(one => strengths.all(other => other <= one)) else panic("one is strongest")
}
