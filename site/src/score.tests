fn pitches(beat: Int, figure: Figure?) -> List<Int> { notes(beat, figure).map(note => note.pitch) }

test "the left hand plays a bass note and then two chords" {
  expect [0, 1, 2, 3].map(beat => pitches(beat, none)) == [[41], [53, 57, 60], [53, 57, 60], [38]]
}

test "a twirl runs up the chord within its beat" {
  expect pitches(0, :twirl) == [41, 65, 69, 72, 77]
  expect notes(0, :twirl).map(note => note.delay) == [0.0, 0.0, 0.25, 0.5, 0.75]
}

expect Note { pitch: 81, length: 1.0, loudness: 1.0 }.frequency() == 880.0
