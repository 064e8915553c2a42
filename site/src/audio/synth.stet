// Makes each sound from nothing, sample by sample, out of struck metal, noise and sliding tones.
import math { tau }
import random
import ../rules/notes { Note }
import ./sounds { Sound }

pub const sample_rate = 44_100

// One way that a piece of metal vibrates. It falls to about a third in `decay` seconds.
data Mode { ratio: F64, level: F64, decay: F64 }

// As in a steel drum, the low modes are in tune with each other. The second is a little sharp of
// the first, which makes the note shimmer, and the high ones are the clang of the strike.
const tuned_pan = [
  Mode { ratio: 1.0, level: 0.26, decay: 0.5 },
  Mode { ratio: 1.005, level: 0.06, decay: 0.55 },
  Mode { ratio: 2.0, level: 0.15, decay: 0.36 },
  Mode { ratio: 3.01, level: 0.06, decay: 0.22 },
  Mode { ratio: 4.19, level: 0.04, decay: 0.11 },
  Mode { ratio: 5.43, level: 0.035, decay: 0.07 },
  Mode { ratio: 8.21, level: 0.02, decay: 0.03 },
]

// A pan that lands on others is damped at once, and its modes agree on no note.
const damped_pan = [
  Mode { ratio: 1.0, level: 0.13, decay: 0.03 },
  Mode { ratio: 1.59, level: 0.1, decay: 0.028 },
  Mode { ratio: 2.32, level: 0.09, decay: 0.025 },
  Mode { ratio: 3.41, level: 0.07, decay: 0.03 },
  Mode { ratio: 5.87, level: 0.05, decay: 0.035 },
  Mode { ratio: 9.13, level: 0.04, decay: 0.04 },
  Mode { ratio: 14.3, level: 0.03, decay: 0.03 },
]

const wood = [
  Mode { ratio: 1.0, level: 0.09, decay: 0.01 },
  Mode { ratio: 2.57, level: 0.04, decay: 0.006 },
]

fn frequency_of(note: Note) -> F64 { 440.0 * (F64(note.semitones - 9) / 12.0).exp2() }

pub fn render(sound: Sound) -> List<F64> {
  var samples = silence(if sound is :ring(_) { 2.4 } else { 0.35 })
  match sound {
    :ring(note) => strike(edit samples, frequency_of(note), tuned_pan)
    :clank(stack) => {
      strike(edit samples, 170.0 + 75.0 * F64(Int(stack)), damped_pan)
      hiss(edit samples, level: 0.16, decay: 0.008, brightness: 0.6)
    }
    :plop => {
      slide(edit samples, from: 240.0, to: 900.0, level: 0.16, decay: 0.025)
      hiss(edit samples, level: 0.1, decay: 0.02, brightness: 0.9)
    }
    :splash => hiss(edit samples, level: 0.17, decay: 0.05, brightness: 0.4)
    :knock => strike(edit samples, 760.0, wood)
    :thump => slide(edit samples, from: 150.0, to: 45.0, level: 0.38, decay: 0.07)
  }

  soften_ends(edit samples)
  samples
}

// The echo of a small tiled room.
pub fn room_echo() -> List<F64> {
  var samples = silence(1.0)
  hiss(edit samples, level: 1.0, decay: 0.16, brightness: 0.25)
  samples
}

pub fn sample_count(seconds: F64) -> Size {
  (seconds * F64(sample_rate)).to_int_clamped(0, Int(i32.max_value()))
}

fn silence(seconds: F64) -> List<F64> { List.filled(sample_count(seconds), 0.0) }

// Each mode is a fading sine wave, whose every sample follows from the two before it.
fn strike(edit samples: [F64], frequency: F64, modes: [Mode]) {
  for mode in modes {
    turn = tau * frequency * mode.ratio / F64(sample_rate)
    fade = (-1.0 / (mode.decay * F64(sample_rate))).exp()
    pull = 2.0 * fade * turn.cos()
    var now = 0.0, next = mode.level * turn.sin()
    for edit sample in samples {
      sample += now
      (now, next) = (next, pull * next - fade * fade * now)
    }
  }
}

// Fading noise, with its rumble taken out. A brightness of 1 keeps all of its top.
fn hiss(edit samples: [F64], level: F64, decay: F64, brightness: F64) {
  var rng = random.new(1), smoothed = 0.0, rumble = 0.0
  for i in 0..samples.size {
    smoothed += brightness * (2.0 * rng.float() - 1.0 - smoothed)
    rumble += 0.3 * brightness * (smoothed - rumble)
    samples[i] += level * (smoothed - rumble) * (-seconds_at(i) / decay).exp()
  }
}

// A fading tone whose pitch slides.
fn slide(edit samples: [F64], from: F64, to: F64, level: F64, decay: F64) {
  var phase = 0.0
  for i in 0..samples.size {
    left = (-seconds_at(i) / decay).exp()
    samples[i] += level * left * phase.sin()
    phase += tau * (to + (from - to) * left) / F64(sample_rate)
  }
}

// A sound that began or ended abruptly would click.
fn soften_ends(edit samples: [F64]) {
  for i in 0..samples.size {
    samples[i] *= min(seconds_at(i) / 0.001, 1.0) * min(seconds_at(samples.size - 1 - i) / 0.1, 1.0)
  }
}

fn seconds_at(index: Int) -> F64 { F64(index) / F64(sample_rate) }
