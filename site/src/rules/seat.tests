import ./samples { after, coarse_knots, fine_dye, gold_tassels, moth_damage, offer, plain_wool }

test "a seat knows its own cards and those that were shown to it" {
  seat = Seat.at(after([offer(700), offer(500, shown: coarse_knots)]), :seller)
  expect seat.known_cards() == [fine_dye, moth_damage, plain_wool, coarse_knots]
  expect seat.possible_worth() == (260 + 60 + 2 * 20, 260 + 60 + 2 * 180)
  expect seat.guess_worth(10) == 260 + 60 + 2 * 120
}

test "a counteroffer is valued at the smaller bonus that it leaves" {
  seat = Seat.at(after([offer(700), offer(500, shown: gold_tassels)]), :seller)
  expect seat.guess_worth(10) == 800
  expect seat.gain_by_accepting(800, 10) == 70
  expect seat.gain_by_offering(800, 10) == 60
}
