// The wind, a chime for each new flame, and a thud for each that's lost.
import browser
import random
import storage
import ./game
import ./play

// Each generation rings the next note of a pentatonic scale.
const scale = [392.0, 440.0, 523.3, 587.3, 659.3, 784.0, 880.0, 1046.5]
const thud = 110.0

data Speaker { context: AudioContext, wind_tone: BiquadFilterNode, wind_volume: GainNode }

var speaker: Speaker? = none

live muted = storage.slot("muted", false)
pub live is_on = not @muted.value

live flame_count = play.night.fire.flames.size
live death_count = play.night.fire.flames.count(flame => flame.death is not none)

pub fn toggle() { @muted.set(@is_on) }

// A browser allows sound only after a click or a key press, so call this from one.
pub fn wake() {
  if @speaker is not none or not window.supports("AudioContext") { return }

  context = AudioContext()
  source = AudioBufferSourceNode(context, buffer: noise(), loop_value: true)
  wind_tone = BiquadFilterNode(context, type: :lowpass, q: 5)
  wind_volume = GainNode(context, gain: 0)
  source.connect(wind_tone)
  wind_tone.connect(wind_volume)
  wind_volume.connect(context.destination)
  source.start()
  @speaker = Speaker { context, wind_tone, wind_volume }
}

fn noise() -> AudioBuffer {
  var rng = random.new(0)
  samples = List.filled_by(66_150, _ => F32(2.0 * rng.float() - 1.0))
  buffer = AudioBuffer(length: samples.size, sample_rate: 22_050)
  buffer.copy_to_channel(samples, 0)
  buffer
}

fn howl(speed: F64) {
  out = @speaker else return
  now = out.context.current_time
  out.wind_tone.frequency.set_target_at_time(80.0 + 4.0 * speed, now, 0.3)
  out.wind_volume.gain.set_target_at_time(0.3 * (speed / 160.0).powi(2), now, 0.3)
}

fn ring(frequency: F64, seconds: F64) {
  context = @speaker?.context else return
  if not @is_on { return }

  now = context.current_time
  tone = OscillatorNode(context, frequency: frequency, type: :triangle)
  volume = GainNode(context, gain: 0)
  volume.gain.set_target_at_time(0.14, now, 0.004)
  volume.gain.set_target_at_time(0, now + 0.02, seconds / 6.0)
  tone.connect(volume)
  volume.connect(context.destination)
  tone.start(now)
  tone.stop(now + seconds)
}

task follow_wind {
  restart on @is_on, play.is_playing

  while @is_on and play.is_playing {
    howl(play.night.wind.open_speed_at(play.night.lamplighter.position))
    await sleep(250ms)
  }

  howl(0.0)
}

task greet_flame {
  restart on @flame_count

  if @flame_count == 0 or play.night.is_kept(@flame_count - 1) { return }
  elders = if game.showing is :festival_night(festival) { festival.kept_ancestors() } else { 0 }
  generation = elders + play.night.fire.lineage(@flame_count - 1).size
  ring(scale[(generation - 1) % scale.size], 1.8)
}

task mourn_flame {
  restart on @death_count

  if @death_count > 0 { ring(thud, 0.4) }
}
