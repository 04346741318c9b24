// Plays the score in time with the dance.
import browser
import ./figures { ticks_per_beat }
import ./hand
import ./score { Note }
import ./studio

const seconds_per_beat = F64(ticks_per_beat) * hand.milliseconds_per_pulse / 1000.0

pub var is_on = false

// A browser only allows sound after a press, so this is made when the radio is first turned on.
var audio: AudioContext? = none

pub fn toggle() {
  @is_on = not @is_on
  if @audio is none and window.supports("AudioContext") { @audio = AudioContext() }
}

task play_beat {
  restart on studio.beat

  if not @is_on { return }
  context = @audio else return
  for note in score.notes(studio.beat, studio.couple.count.figure()) { play(context, note) }
}

fn play(context: AudioContext, note: Note) {
  start = context.current_time + note.delay * seconds_per_beat
  end = start + note.length * seconds_per_beat
  tone = OscillatorNode(context, frequency: note.frequency(), type: :triangle)
  volume = GainNode(context)
  volume.gain.set_value_at_time(0.0, start)
  volume.gain.linear_ramp_to_value_at_time(note.loudness, start + 0.012)
  volume.gain.exponential_ramp_to_value_at_time(0.001, end)
  tone.connect(volume)
  volume.connect(context.destination)
  tone.start(start)
  tone.stop(end)
}
