import ./samples { coarse_knots, fine_dye, moth_damage, offer, plain_wool, round_after }

test "a gain is split into the bonus, each side's silence and the haggling" {
  round =
    round_after(:seller, [offer(800, shown: fine_dye), offer(625, shown: coarse_knots), :accept])

  // She guessed 2 * 88 for cards worth 120, and the player guessed 2 * 120 for cards worth 320.
  expect round.account(:seller)
    == Account { half_bonus: 70, own_silence: 56, their_silence: -80, haggling: 9 }
  expect round.account(:buyer).own_silence == 80
}

test "a side that shows all its cards earns nothing by silence" {
  moves =
    [fine_dye, plain_wool, moth_damage].flat_map(card => [offer(700, shown: card), offer(600)])
  expect round_after(:seller, moves + [:accept]).account(:seller).own_silence == 0
}

test "silence earns nothing when there's no sale" {
  expect round_after(:seller, [offer(800), :walk_away]).account(:seller) == Account {}
}
