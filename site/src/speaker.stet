// Plays tones through Web Audio.
import browser
import ./tones { Tone }

// A browser allows sound only after a click or a key press, so this is made for the first tone.
var audio: AudioContext? = none

pub fn play(all: [Tone]) {
  if @audio is none and window.supports("AudioContext") { @audio = AudioContext() }
  context = @audio else return
  for tone in all { schedule(context, tone) }
}

fn schedule(context: AudioContext, tone: Tone) {
  start = context.current_time + tone.start
  end = start + tone.length

  voice = OscillatorNode(context, type: if tone.is_rough { :sawtooth } else { :triangle })
  voice.frequency.set_value_at_time(tone.from, start)
  voice.frequency.exponential_ramp_to_value_at_time(tone.to, end)

  // This takes the buzz off a rough tone, and leaves a growl.
  muffler = BiquadFilterNode(context, type: :lowpass, frequency: 1100.0)

  volume = GainNode(context)
  volume.gain.set_value_at_time(0.0, start)
  volume.gain.linear_ramp_to_value_at_time(tone.volume, start + tone.length / 5.0)
  volume.gain.linear_ramp_to_value_at_time(0.0, end)

  voice.connect(muffler)
  muffler.connect(volume)
  volume.connect(context.destination)
  voice.start(start)
  voice.stop(end)
}
