import ../rules/cards { Grade }
import ../rules/deal { Deal, Move }
import ../rules/samples {
  coarse_knots, fine_dye, gold_tassels, moth_damage, offer, plain_wool, round_after, signed_piece,
  soraya,
}

fn cue_after(moves: [Move]) -> Cue { Cue.of(round_after(:seller, moves)) }

test "a rival remarks on what the player last showed, or didn't" {
  expect cue_after([]) == :greeting
  expect cue_after([offer(900), offer(500)]) == :first_silence
  expect cue_after([offer(900), offer(500), offer(900), offer(500)]) == :more_silence
  expect cue_after([offer(900, shown: fine_dye), offer(500)]) == :strong_card
  expect cue_after([offer(900, shown: moth_damage), offer(500)]) == :weak_card
  all_three =
    [fine_dye, plain_wool, moth_damage].flat_map(card => [offer(900, shown: card), offer(500)])
  expect cue_after(all_three) == :open_hand
}

// The cue once the player has shown two cards of these grades.
fn cue_after_two(first: Grade, second: Grade, holder: Side) -> Cue {
  hand = [Card { aspect: :dye, grade: first }, Card { aspect: :pile, grade: second }, plain_wool]
  other = [coarse_knots, gold_tassels, signed_piece]
  var deal = if holder == :seller { Deal(hand, other) } else { Deal(other, hand) }
  for card in hand[..2] {
    if deal.turn() != holder { deal.play(deal.turn(), offer(500)) }
    deal.play(holder, offer(500, shown: card))
  }

  Cue.of(Round { deal, player: holder, temper: soraya })
}

test "a second card is the lesser only if the first did more for its holder's price" {
  expect cue_after_two(:superb, :fine, :seller) == :lesser_card
  expect cue_after_two(:poor, :ruined, :seller) == :lesser_card
  expect cue_after_two(:fine, :fine, :seller) == :strong_card
  expect cue_after_two(:ruined, :poor, :seller) == :weak_card
  expect cue_after_two(:ruined, :poor, :buyer) == :lesser_card
  expect cue_after_two(:poor, :ruined, :buyer) == :strong_card
  expect cue_after_two(:superb, :fine, :buyer) == :weak_card
}

test "a rival remembers a card through a silence" {
  shown_and_silent = [offer(900, shown: fine_dye), offer(500), offer(900), offer(500)]
  expect cue_after(shown_and_silent) == :late_silence
  expect cue_after(shown_and_silent + [offer(900)]) == :more_silence
  expect cue_after(shown_and_silent + [offer(900, shown: plain_wool)]) == :lesser_card
}

test "a rival gloats only over a deal that they won" {
  expect cue_after([offer(600), :accept]) == :won
  expect cue_after([offer(650), :accept]) == :even
  expect cue_after([offer(700), :accept]) == :lost
}
