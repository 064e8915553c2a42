// Sends sounds to the browser's Web Audio. It's behind a port, so that tests can listen in.
import browser
import ../rules/kitchen { Pan }
import ../rules/notes { Note }
import ./sounds { Sound }
import ./synth { render, room_echo, sample_rate }

pub port Speaker {
  // A browser only allows sound after a click or a key press, so this is called from one.
  wake()
  play_now(sound: Sound)

  // The time is in milliseconds, on the clock that frames are timed by. `pan` is the one that rings
  // then, if one does.
  play_at(sound: Sound, time: F64, pan: Pan?)

  // Takes back the sounds that were sent for later than this. One that has begun rings on.
  call_off_after(time: F64)

  // Gives each ring that was sent for later than this its own pan's note, unless it has begun.
  retune_after(time: F64, melody: [Note])
}

// Two beats that are closer than this, in seconds, are heard as one.
const closest_beats = 0.03

data Rig { context: AudioContext, input: GainNode }

// A sound that was sent ahead, with its time on the frame clock and on the audio clock.
data Booking { sound: Sound, pan: Pan?, source: AudioBufferSourceNode, time: F64, when: F64 }

var rig: Rig? = none
var bookings = List<Booking>()
var buffers = Map<Sound, AudioBuffer>()

// The audio clock's lead over the frame clock, in seconds.
var clock_lead = 0.0

pub data WebAudio {}

pub WebAudio is Speaker {
  fn wake(self) { wake_rig() }

  fn play_now(self, sound: Sound) { _ = start(sound, 0.0) }

  fn play_at(self, sound: Sound, time: F64, pan: Pan?) { book(sound, time, pan) }

  fn call_off_after(self, time: F64) { call_off(booking => booking.time > time) }

  fn retune_after(self, time: F64, melody: [Note]) { retune(time, melody) }
}

fn wake_rig() {
  if @rig is none and window.supports("AudioContext") { @rig = build_rig() }
  if @rig is some(rig) and rig.context.state != :running { resume(rig.context) }
}

action resume(context: AudioContext) {
  restart if running

  // If the browser refuses, the next click tries again.
  await context.resume() catch _ {}
}

// Each sound goes to the limiter both directly and by way of the room's echo.
fn build_rig() -> Rig {
  context = AudioContext(sample_rate: sample_rate)
  input = GainNode(context)
  echo = ConvolverNode(context, buffer: to_buffer(room_echo()))
  echo_level = GainNode(context, gain: 0.35)
  limiter = DynamicsCompressorNode(context, threshold: -9, knee: 6, ratio: 12)
  input.connect(limiter)
  input.connect(echo)
  echo.connect(echo_level)
  echo_level.connect(limiter)
  limiter.connect(context.destination)
  Rig { context, input }
}

// The audio clock moves in jumps, so reading it for each sound would make the rhythm wobble. The
// lead is kept until the two clocks have plainly drifted apart.
fn audio_time(frame_time: F64) -> F64 {
  context = @rig?.context else return 0.0
  lead = context.current_time - window.performance.now() / 1000.0
  if (lead - @clock_lead).abs() > 0.04 { @clock_lead = lead }
  max(frame_time / 1000.0 + @clock_lead, 0.0)
}

fn book(sound: Sound, time: F64, pan: Pan?) {
  when = audio_time(time)

  // While the audio clock is stopped, every beat gets the same time on it. Each takes the place of
  // the one before, or they'd all sound together when it started again.
  call_off(booking => booking.time < time and booking.when > when - closest_beats)
  if start(sound, when) is some(source) {
    @bookings.push(Booking { sound, pan, source, time, when })
  }
}

// A pan can land between the last frame and the change. Only the audio clock can tell, and then it
// mustn't ring again.
fn retune(time: F64, melody: [Note]) {
  now = @rig?.context.current_time else return
  for edit booking in @bookings {
    if booking.time <= time or booking.when <= now { continue }
    if booking.pan is some(pan) and booking.sound is :ring(was) and was != melody[pan] {
      booking.source.stop()
      booking.sound = :ring(melody[pan])
      booking.source = start(booking.sound, booking.when) else panic("a booking has a rig")
    }
  }
}

// A sound that has begun is no longer a booking, and is left to ring.
fn call_off(is_unwanted: fn(Booking) -> Bool) {
  now = @rig?.context.current_time else return
  @bookings.retain(booking => booking.when > now)
  for booking in @bookings {
    if is_unwanted(booking) { booking.source.stop() }
  }

  @bookings.retain(booking => not is_unwanted(booking))
}

fn start(sound: Sound, when: F64) -> AudioBufferSourceNode? {
  Rig { context, input } = try @rig
  source = AudioBufferSourceNode(context, buffer: buffer_for(sound))
  panner = StereoPannerNode(context, pan: side_of(sound))
  source.connect(panner)
  panner.connect(input)
  source.start(when)
  source
}

// From -1 to 1. A sound comes from the side of the picture that makes it.
fn side_of(sound: Sound) -> F64 {
  match sound {
    :clank(stack) => -0.6 + 0.2 * F64(Int(stack))
    :plop | :splash => 0.45
    :ring(_) => 0.15
    :knock | :thump => 0.0
  }
}

fn buffer_for(sound: Sound) -> AudioBuffer {
  if @buffers.get(sound) is some(buffer) { return buffer }
  buffer = to_buffer(render(sound))
  @buffers[sound] = buffer
  buffer
}

fn to_buffer(samples: [F64]) -> AudioBuffer {
  buffer = AudioBuffer(length: samples.size, sample_rate: sample_rate)
  buffer.copy_to_channel(Float32Array(samples.map(sample => F32(sample))), 0)
  buffer
}
