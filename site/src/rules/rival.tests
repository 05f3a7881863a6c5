import ./samples { after, coarse_knots, fine_dye, offer, plain_wool, soraya }

fn reply(moves: [Move]) -> Move {
  deal = after(moves)
  soraya.choose(Seat.at(deal, deal.turn()))
}

test "a buyer bids less after a silence than after a good card" {
  // She holds 380, and her margin is (56 + 24) * 140 / 160 = 70.
  expect reply([offer(900, shown: fine_dye)]) == offer(625, shown: coarse_knots)  // 140 + 2 * 88
  expect reply([offer(900)]) == offer(540, shown: coarse_knots)                   // 3 * 76
}

test "a seller leads with her best card, and never shows the moth damage" {
  expect reply([]) == offer(640, shown: fine_dye)
  second = [offer(640, shown: fine_dye), offer(300)]
  expect reply(second) == offer(690, shown: plain_wool)
  expect reply(second + [offer(690, shown: plain_wool), offer(300)]) == offer(710)
}

test "a rival takes an offer that's just good enough, and no worse" {
  // She guesses 608, gets 80 of the bonus, and holds out for 60% of 140.
  expect reply([offer(604)]) == :accept
  expect reply([offer(605)]) is :offer(_)
}

test "a rival takes the last offer unless she expects to lose by it" {
  // After four silences she guesses 260 + 3 * 145, and her half of the bonus is 10.
  stalling = List.filled(7, offer(600))
  expect reply(stalling + [offer(685)]) == :accept
  expect reply(stalling + [offer(684)]) == :walk_away
}

test "every silence lowers a buyer's guess, though her shrinking margin can outweigh it" {
  // She guesses 608, 572, 554 and 545, and takes off margins of 70, 50, 30 and 10.
  bids = [1, 3, 5, 7].map(count => match reply(List.filled(count, offer(900))) {
    :offer(bid) => Int(bid.price)
    else => panic("900 should be countered")
  })

  expect bids == [540, 520, 525, 535]
}

test "a harder rival starts warier, bids less and holds out for more" {
  // Each holds 380, and guesses 644, 608 or 572. Their margins are 28, 49 and 63, and they hold out
  // for 49, 84 and 112, of which their half of the bonus is 80.
  terms: List<(Rival, Price, Price)> = [
    (:tobias, 615, 675), (:soraya, 560, 604), (:ilyas, 510, 540),
  ]
  for (rival, bid, most) in terms {
    temper = Temper { rival, wariness: rival.first_wariness, bluff: 0 }
    expect temper.choose(Seat.at(after([offer(most)]), :buyer)) == :accept
    expect temper.choose(Seat.at(after([offer(most + 1)]), :buyer))
      == offer(bid, shown: coarse_knots)
  }
}
