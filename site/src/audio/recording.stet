// Mixes a setup's sounds into a WAV file.
import ../rules/setup { Setup }
import ../timing { loop_length }
import ./sounds { Sound, sounds_of }
import ./synth { render, sample_count, sample_rate }

const cycles_recorded = 2
const tail_seconds = 2.5

// A long routine at a slow tempo can go on for hours, which would take gigabytes to mix.
pub const max_minutes = 5

pub fn can_record(setup: Setup, tempo: Int) -> Bool {
  cycles_recorded * loop_length(setup.cycle().beats.size) <= max_minutes * tempo
}

pub fn record(setup: Setup, tempo: Int) -> List<u8> { to_wav(mix(setup, tempo)) }

fn mix(setup: Setup, tempo: Int) -> List<F64> {
  beats = setup.cycle().beats
  length = loop_length(beats.size)
  beat_seconds = 60.0 / F64(tempo)
  var track =
    List.filled(sample_count(F64(cycles_recorded * length) * beat_seconds + tail_seconds), 0.0)
  var rendered = Map<Sound, List<F64>>()
  for i, beat in beats {
    for sound in sounds_of(beat, setup.melody) {
      if not rendered.has(sound) { rendered[sound] = render(sound) }
      for round in 0..cycles_recorded {
        start = sample_count(F64(round * length + i) * beat_seconds)
        for offset, sample in rendered[sound] { track[start + offset] += sample }
      }
    }
  }

  track
}

// One channel of 16-bit samples, scaled so that the loudest is just short of clipping.
fn to_wav(track: [F64]) -> List<u8> {
  var peak = 0.01
  for sample in track { peak = max(peak, sample.abs()) }

  var file = wav_header(track.size)
  for sample in track {
    file.put_le16(u16.wrap((sample / peak * 30_000.0).to_int_clamped(-32_768, 32_767)))
  }

  file
}

fn wav_header(sample_total: Int) -> List<u8> {
  data_size = u32(2 * sample_total)
  var header = List<u8>()
  header.extend("RIFF")
  header.put_le32(36 + data_size)
  header.extend("WAVEfmt ")
  header.put_le32(16)  // The size of this chunk.
  header.put_le16(1)   // The samples are plain integers.
  header.put_le16(1)   // There's one channel.
  header.put_le32(sample_rate)
  header.put_le32(2 * sample_rate)  // Bytes a second.
  header.put_le16(2)                // Bytes a sample.
  header.put_le16(16)               // Bits a sample.
  header.extend("data")
  header.put_le32(data_size)
  header
}
