fn pitches(beat: Int, figure: Figure?) -> List<Int> { notes(beat, figure).map(note => note.pitch) }

test "the left hand plays a bass note and then two chords" {
  expect [0, 1, 2, 3].map(beat => pitches(beat, none)) == [[41], [53, 57, 60], [53, 57, 60], [38]]
}

test "a twirl runs up the chord within its beat" {
  expect pitches(0, :twirl) == [41, 65, 69, 72, 77]
  expect notes(0, :twirl).map(note => note.delay) == [0.0, 0.0, 0.25, 0.5, 0.75]
}

expect Note { pitch: 81, length: 1.0, loudness: 1.0 }.frequency() == 880.0

// Dances some ticks in each pulse, and gives the pulse and the number of each beat that's played.
fn beats_played(tempos: [Int]) -> List<(Int, Int)> {
  var metronome = Metronome(), count = Count(), played: List<(Int, Int)> = [(0, 0)]
  for i, ticks in tempos {
    metronome.pulse()
    for _ in 0..ticks {
      count.advance()
      metronome.follow(count)
      if played.last()?.1 != metronome.beat { played.push((i + 1, metronome.beat)) }
    }
  }

  played
}

test "every beat is played at the usual tempo, and a hurry leaves some out" {
  expect beats_played([1; 100]) == [(0, 0), (32, 1), (64, 2), (96, 3)]
  expect beats_played([4; 100]) == [(0, 0), (32, 4), (64, 8), (96, 12)]
}

test "beats never pile up, however the tempo changes" (tempos: List<u8>) {
  played = beats_played(tempos.flat_map(tempo => List.filled(7, 1 + Int(tempo) % 9)))
  for i in 1..played.size { expect 32 <= played[i].0 - played[i - 1].0 < 64 }
}
