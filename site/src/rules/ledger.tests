import ./samples { sample_rounds }

test "the tallies follow each party through both roles" {
  expect Tally.of(sample_rounds(), :player) == Tally { gain: 15, face_down: 8, from_silence: 136 }
  expect Tally.of(sample_rounds(), :rival) == Tally { gain: 285, face_down: 7, from_silence: 120 }
  expect total_bonus(sample_rounds()) == 300
}

expect Tally.of([], :player) == Tally { gain: 0, face_down: 0, from_silence: 0 }
expect leader(3, 3) is none and leader(-1, -2) == :player
