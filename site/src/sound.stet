// The sounds, each of which is a few sliding tones.
import browser
import ./cues { Cue }
import ./records

// A tone slides from one pitch to another. The pitches are in hertz, and the times in seconds.
pub data Tone { from: F64, to: F64, length: F64, delay: F64, is_harsh: Bool }

// This is a port so that a test can listen.
pub port Speaker {
  sound(tone: Tone)

  // Cuts off every tone, even one that's still waiting out its delay.
  hush()
}

pub fn play(cue: Cue) {
  claim if old records.is_muted { Speaker.sound never called } else { Speaker.sound called }

  if records.is_muted { return }
  match cue {
    :shove => slide(150.0, 70.0, 0.18)
    :thump => slide(110.0, 45.0, 0.22)
    :tip => for beat in [0.0, 0.16] { slide(130.0 - beat * 200.0, 40.0, 0.25, delay: beat) }
    :crack => for snap in [0.0, 0.04, 0.1] { slide(900.0, 90.0, 0.07, delay: snap, is_harsh: true) }
    :splash => {
      slide(180.0, 700.0, 0.15)
      for quack in [0.2, 0.42] { slide(520.0, 330.0, 0.2, delay: quack, is_harsh: true) }
    }
    :delivery => {
      for index, pitch in [523.0, 659.0, 784.0] {
        slide(pitch, pitch, 0.6, delay: F64(index) * 0.09)
      }
    }
  }
}

pub fn hush() { Speaker.hush() }

fn slide(from: F64, to: F64, length: F64, delay: F64 = 0.0, is_harsh: Bool = false) {
  Speaker.sound(Tone { from, to, length, delay, is_harsh })
}

pub data WebAudio {}

pub WebAudio is Speaker {
  fn sound(self, tone: Tone) { start_tone(tone) }
  fn hush(self) { stop_tones() }
}

// A browser allows sound only after a click or a key press, so this is made for the first push.
var audio: AudioContext? = none

// The tones that may not have ended yet, and when each will.
var playing: List<(OscillatorNode, F64)> = []

fn start_tone(tone: Tone) {
  if @audio is none and window.supports("AudioContext") { @audio = AudioContext() }
  context = @audio else return
  start = context.current_time + tone.delay
  end = start + tone.length

  wave = OscillatorNode(context, type: if tone.is_harsh { :sawtooth } else { :triangle })
  wave.frequency.set_value_at_time(tone.from, start)
  wave.frequency.exponential_ramp_to_value_at_time(tone.to, end)
  volume = GainNode(context)
  volume.gain.set_value_at_time(if tone.is_harsh { 0.1 } else { 0.22 }, start)
  volume.gain.exponential_ramp_to_value_at_time(0.001, end)

  wave.connect(volume)
  volume.connect(context.destination)
  wave.start(start)
  wave.stop(end)
  @playing.retain(((_, ends_at)) => ends_at > context.current_time)
  @playing.push((wave, end))
}

fn stop_tones() {
  for (wave, _) in @playing { wave.stop() }
  @playing = []
}
