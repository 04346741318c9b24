// A music-box waltz. The left hand keeps the beat, and each figure has a phrase for the right.
import ./figures { Count, Figure, ticks_per_beat }

// The pitch is a MIDI number. The delay and the length are in beats.
pub data Note { pitch: Int, delay: F64 = 0.0, length: F64, loudness: F64 }

const beats_per_bar = 3

// Each bar has one chord: F, D minor, G minor, C, F, A minor, B flat and C.
const chords = [
  [53, 57, 60], [50, 53, 57], [55, 58, 62], [48, 55, 64],
  [53, 57, 60], [57, 60, 64], [58, 62, 65], [55, 60, 64],
]

// A phrase picks notes from the chord, counting on into the next octave.
table phrase(figure: Figure) -> List<Int> {
  :side_step => [2, 0]
  :orbit     => [0, 1, 2]
  :twirl     => [0, 1, 2, 3]
  :mirror    => [0, 3]
  :under_arm => [3, 1, 0]
  :swing_out => [3]
  :promenade => [2, 3, 2, 1]
  :sway      => [0]
}

pub fn notes(beat: Int, figure: Figure?) -> List<Note> {
  chord = chords[beat / beats_per_bar % chords.size]
  place = beat % beats_per_bar
  accompaniment(chord, place) + (figure.map(it => melody(chord, place, it)) else [])
}

fn accompaniment(chord: [Int], place: Int) -> List<Note> {
  if place == 0 {
    return [Note { pitch: chord[0] - 12, length: 2.5, loudness: 0.2 }]
  }

  chord.map(pitch => Note { pitch, length: 0.9, loudness: 0.045 })
}

// The phrase climbs a step on each beat of the bar.
fn melody(chord: [Int], place: Int, figure: Figure) -> List<Note> {
  steps = phrase(figure)
  List.filled_by(steps.size, i => {
    step = steps[i] + place
    pitch = chord[step % chord.size] + 12 * (1 + step / chord.size)
    Note { pitch, delay: F64(i) / F64(steps.size), length: 1.8, loudness: 0.07 }
  })
}

pub fn Note.frequency(self) -> F64 { 440.0 * (F64(@pitch - 69) / 12.0).exp2() }

// Chooses which beats to play, so that a hurry can't crowd them closer than at the usual tempo.
pub type Metronome { pub readonly beat: Int = 0, pulses_to_wait: Int = ticks_per_beat }

pub fn Metronome.new() -> Metronome { Metronome {} }

pub fn Metronome.pulse(edit self) {
  if @pulses_to_wait > 0 { @pulses_to_wait -= 1 }
}

pub fn Metronome.follow(edit self, count: Count) {
  if count.is_on_beat() and @pulses_to_wait == 0 { self = Metronome { beat: count.beat() } }
}
