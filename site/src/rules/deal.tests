import ./samples { after, coarse_knots, fine_dye, moth_damage, offer, plain_wool, sample_deal }

expect sample_deal().worth() == 640

test "taking the first offer shares the whole bonus" {
  deal = after([offer(700), :accept])
  expect (deal.bonus(), deal.gain(:seller), deal.gain(:buyer)) == (160, 140, 20)
}

test "each counteroffer shrinks the bonus, and a bad price can be a loss" {
  deal = after([offer(900), offer(400), offer(500), :accept])
  expect (deal.bonus(), deal.gain(:seller), deal.gain(:buyer)) == (120, -80, 200)
}

test "walking away leaves both sides with nothing" {
  deal = after([offer(900), :walk_away])
  expect (deal.bonus(), deal.gain(:seller), deal.gain(:buyer)) == (0, 0, 0)
}

test "a card that's shown is no longer face down" {
  expect after([offer(700, shown: fine_dye)]).seller.face_down() == [moth_damage, plain_wool]
}

test "nobody can show a better card than they hold, the other side's card, or one card twice" {
  forged = Card { aspect: :pile, grade: :superb }
  expect after([offer(700, shown: forged)]) fails Refusal.not_a_face_down_card
  expect after([offer(700, shown: coarse_knots)]) fails Refusal.not_a_face_down_card
  twice = [offer(700, shown: fine_dye), offer(500), offer(650, shown: fine_dye)]
  expect after(twice) fails Refusal.not_a_face_down_card
}

test "moves are refused out of turn, before any offer, and after the end" {
  expect sample_deal().refusal(:buyer, offer(500)) == :out_of_turn
  expect after([:accept]) fails Refusal.nothing_to_accept
  expect after([offer(700), :accept, :walk_away]) fails Refusal.deal_is_over
}

test "the eighth offer can only be taken or left" {
  offers = List.filled(8, offer(640))
  expect after(offers + [offer(640)]) fails Refusal.no_offers_left
  expect after(offers + [:accept]).gain(:buyer) == 10
}
