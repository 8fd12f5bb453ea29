// Every sound is a short synthesized tone, and each material has its own.
import browser
import ./rules/bounce { Material }
import ./rules/errands { News }
import ./rules/game { Event }
import ./rules/units { cm_per_second }

// The pitch slides to `slide` times itself as the tone dies away.
data Tone { pitch: F64, seconds: F64, slide: F64 = 1.0 }

table tone_of(material: Material) -> Tone {
  :wood    => Tone { pitch: 330, seconds: 0.1, slide: 0.6 }
  :stone   => Tone { pitch: 480, seconds: 0.07, slide: 0.7 }
  :tile    => Tone { pitch: 1250, seconds: 0.14 }
  :rug     => Tone { pitch: 130, seconds: 0.1, slide: 0.6 }
  :wall    => Tone { pitch: 240, seconds: 0.08, slide: 0.7 }
  :veneer  => Tone { pitch: 410, seconds: 0.11, slide: 0.8 }
  :metal   => Tone { pitch: 880, seconds: 0.45 }
  :springs => Tone { pitch: 150, seconds: 0.3, slide: 3.0 }
  :cushion => Tone { pitch: 100, seconds: 0.16, slide: 0.6 }
}

table tune_of(news: News) -> List<F64> {
  :collected(_) => [440, 587, 587]
  :delivered(_) => [1175, 880, 1175, 1480]
  :lost(_)      => [311, 262, 208, 156]
  :kept(_)      => []
}

// A browser allows sound only after a click or a key press, so this is made when a trip starts.
var audio: AudioContext? = none

pub fn wake() {
  if @audio is none and window.supports("AudioContext") { @audio = AudioContext() }
}

pub fn react_to(event: Event) {
  match event {
    :bounced(impact) => {
      loudness = min(F64(impact.speed) / F64(cm_per_second(600)), 1.0)
      if loudness > 0.05 { ring(tone_of(impact.solid.material), loudness) }
    }
    :met(person) => ring(tone_of(person.prop.material), 1.0)
    :woke(_) => return
    :stopped(_, _) => tune([392, 330])
    :thrown => ring(Tone { pitch: 300, seconds: 0.2, slide: 2.0 }, 0.4)
    :collected(_) => tune([784, 988, 1319])
    :performed(_) => tune([659, 880])
    :passed_notes(items) => for index, item in items {
      tune(tune_of(item), delay: F64(index) * 0.5)
    }
    :caught => tune([523, 659, 784, 1047, 784, 1047])
  }
}

fn tune(pitches: [F64], delay: F64 = 0.0) {
  for index, pitch in pitches {
    ring(Tone { pitch, seconds: 0.35 }, 0.5, delay: delay + F64(index) * 0.1)
  }
}

fn ring(tone: Tone, loudness: F64, delay: F64 = 0.0) {
  context = @audio else return
  start = context.current_time + delay
  end = start + tone.seconds
  oscillator = OscillatorNode(context, type: :triangle)
  oscillator.frequency.set_value_at_time(tone.pitch, start)
  oscillator.frequency.exponential_ramp_to_value_at_time(tone.pitch * tone.slide, end)
  volume = GainNode(context)
  volume.gain.set_value_at_time(0.3 * loudness, start)
  volume.gain.exponential_ramp_to_value_at_time(0.001, end)
  oscillator.connect(volume)
  volume.connect(context.destination)
  oscillator.start(start)
  oscillator.stop(end)
}

test "collecting, delivering and losing a note each have a tune of their own" {
  tunes = [News.collected(:rosa), :delivered(:rosa), :lost(:rosa)].map(it => tune_of(it))
  expect tunes.all(one => not one.is_empty() and tunes.count(other => other == one) == 1)
}
