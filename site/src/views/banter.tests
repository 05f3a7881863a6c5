import ../rules/deal { Move }
import ../rules/samples { fine_dye, moth_damage, offer, plain_wool, round_after }

fn cue_after(moves: [Move]) -> Cue { Cue.of(round_after(:seller, moves)) }

test "a rival remarks on what the player last showed, or didn't" {
  expect cue_after([]) == :greeting
  expect cue_after([offer(900), offer(500)]) == :first_silence
  expect cue_after([offer(900), offer(500), offer(900), offer(500)]) == :more_silence
  expect cue_after([offer(900, shown: fine_dye), offer(500)]) == :strong_card
  expect cue_after([offer(900, shown: moth_damage), offer(500)]) == :weak_card
  all_three =
    [fine_dye, plain_wool, moth_damage].flat_map(card => [offer(900, shown: card), offer(500)])
  expect cue_after(all_three) == :open_hand
}

test "a rival gloats only over a deal that they won" {
  expect cue_after([offer(600), :accept]) == :won
  expect cue_after([offer(650), :accept]) == :even
  expect cue_after([offer(700), :accept]) == :lost
}
