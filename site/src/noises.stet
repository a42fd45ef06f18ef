// All the sound, which is made up on the spot. It's off until somebody turns it on.
import browser
import shading

data Speaker { context: AudioContext, engine: GainNode }

var speaker: Speaker? = none

pub live is_on = @speaker is not none

pub fn toggle() {
  if @speaker.take() is some(playing) {
    close(playing.context)
  } else if window.supports("AudioContext") {
    context = AudioContext()
    @speaker = Speaker { context, engine: hiss(context, 260) }
  }
}

action close(context: AudioContext) {
  overlap if running

  await context.close() catch _ {}
}

// Noise below a frequency. It's silent until the gain that's returned is turned up.
fn hiss(context: AudioContext, hertz: F64, seconds: F64? = none) -> GainNode {
  samples = context.create_buffer(1, 88_200, 44_100)
  samples.copy_to_channel(Float32Array(List.filled_by(88_200, k => shading.random(k) * 2 - 1)), 0)
  source = AudioBufferSourceNode(context, buffer: samples, loop_value: true)
  filter = BiquadFilterNode(context, type: :lowpass, frequency: hertz)
  volume = GainNode(context, gain: 0)
  source.connect(filter)
  filter.connect(volume)
  volume.connect(context.destination)
  source.start()
  if seconds is some(length) { source.stop(context.current_time + length) }
  volume
}

// Call this on every frame. The roar dies away by itself if the frames stop, as in a hidden tab.
pub fn roar(throttle: Int) {
  playing = @speaker else return
  (gain, now) = (playing.engine.gain, playing.context.current_time)
  gain.cancel_scheduled_values(now)
  gain.set_target_at_time(F64(throttle) / 90, now, 0.06)
  gain.set_target_at_time(0, now + 0.3, 0.1)
}

pub fn splash() {
  context = @speaker?.context else return
  swell(context, hiss(context, 1800, seconds: 2.0), 0.5, 2)
}

pub fn siren() {
  cry(Cry { pitch: 720, warble: 220, warbles_per_second: 1.5, loudness: 0.2, seconds: 2 })
}

task bleat {
  run while @is_on

  loop {
    await sleep(Duration.from_ms(250 + Random.below(2200)))
    pitch = F64(190 + Random.below(170))
    loudness = F64(2 + Random.below(8)) / 100
    cry(Cry { pitch, warble: pitch * 0.07, warbles_per_second: 11, loudness, seconds: 0.8 })
  }
}

data Cry { pitch: F64, warble: F64, warbles_per_second: F64, loudness: F64, seconds: F64 }

// A siren and a sheep are both a buzz with a wobbling pitch, heard through a throat.
fn cry(kind: Cry) {
  context = @speaker?.context else return
  voice = OscillatorNode(context, type: :sawtooth, frequency: kind.pitch)
  wobble = OscillatorNode(context, frequency: kind.warbles_per_second)
  depth = GainNode(context, gain: kind.warble)
  wobble.connect(depth)
  depth.connect(voice.frequency)

  throat = BiquadFilterNode(context, type: :bandpass, frequency: 1100)
  volume = GainNode(context, gain: 0)
  voice.connect(throat)
  throat.connect(volume)
  volume.connect(context.destination)
  swell(context, volume, kind.loudness, kind.seconds)
  for oscillator in [voice, wobble] {
    oscillator.start()
    oscillator.stop(context.current_time + kind.seconds)
  }
}

fn swell(context: AudioContext, volume: GainNode, loudness: F64, seconds: F64) {
  now = context.current_time
  volume.gain.set_value_at_time(0, now)
  volume.gain.linear_ramp_to_value_at_time(loudness, now + 0.08)
  volume.gain.linear_ramp_to_value_at_time(0, now + seconds)
}
