import ./samples { fine_dye, offer, round_after, sample_rounds }

test "the tallies follow each party through both roles" {
  expect Tally.of(sample_rounds(), :player) == Tally { gain: 15, face_down: 8, from_silence: 136 }
  expect Tally.of(sample_rounds(), :opponent)
    == Tally { gain: 285, face_down: 7, from_silence: 120 }
  expect total_bonus(sample_rounds()) == 300
}

test "a deal's entry has only its face-down cards until the deal is over" {
  asked = offer(760, shown: fine_dye)
  open = Entry { player_hidden: 3, opponent_hidden: 2, outcome: none }
  sale = Outcome { worth: 640, price: 760, player_gain: -40, opponent_gain: 200, bonus: 160 }
  no_sale = Outcome { worth: 640, price: none, player_gain: 0, opponent_gain: 0, bonus: 0 }
  expect Entry.of(round_after(:buyer, [asked])) == open
  expect Entry.of(round_after(:buyer, [asked, :accept])) == Entry { ..open, outcome: sale }
  expect Entry.of(round_after(:buyer, [asked, :walk_away])) == Entry { ..open, outcome: no_sale }
}

expect Tally.of([], :player) == Tally { gain: 0, face_down: 0, from_silence: 0 }
expect leader(3, 3) is none and leader(-1, -2) == :player
