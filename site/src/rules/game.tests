import ./samples { fine_dye, offer, round_after }

test "every deal has one card for each aspect, and the player sells and buys by turns" (
  market: Market,
) {
  var game = Game(market, :tobias)
  for index in 0..deals_in_game {
    deal = copy game.current.deal
    aspects = (deal.seller.hand[..] + deal.buyer.hand[..]).map(card => Int(card.aspect))
    expect aspects.sorted() == [0, 1, 2, 3, 4, 5]
    expect game.current.player == [Side.seller, :buyer][index % 2]
    expect not game.is_over()
    game.let_rival_move()
    game.play(:walk_away)
    game.next_deal()
  }

  expect game.is_over() and game.settled().size == 8
}

test "a market has the same rugs whoever the rival is" (market: Market) {
  expect Game(market, :tobias).current.deal == Game(market, :ilyas).current.deal
}

test "any moves at all leave a game that can be saved and read back" (
  market: Market,
  rival: Rival,
  moves: List<Move>,
) {
  var game = Game(market, rival)
  for move in moves {
    game.play(move)
    game.let_rival_move()
    game.next_deal()
  }

  expect json.decode<Game>(json.encode(game)) == game
}

test "a rival grows warier when they were fooled, and less so when they doubted too much" {
  expect wariness_after(round_after(:seller, [offer(700, shown: fine_dye), :accept])) == 7
  expect wariness_after(round_after(:seller, [offer(700), :accept])) == 5
}

test "what the rival learned is carried into the next deal" (market: Market) {
  var game = Game(market, :soraya)
  game.play(:walk_away)
  held = game.current.value_held_by(:seller)
  game.next_deal()
  expect game.current.temper.wariness == if held < 300 { 7 } else if held > 300 { 5 } else { 6 }
}

test "the true worth is always within the range that the player is told" (
  market: Market,
  rival: Rival,
) {
  var game = Game(market, rival)
  while not game.is_over() {
    game.let_rival_move()
    (least, most) = game.current.seat().possible_worth()
    expect least <= game.current.deal.worth() <= most
    stubborn = if game.current.player == :seller { offer(1200) } else { offer(50) }
    game.play(if game.current.deal.offer_count() < 8 { stubborn } else { :walk_away })
    game.next_deal()
  }
}

test "the rival haggles with the wariness that they've learned, and not their first" {
  var game = Game { market: 0, current: round_after(:seller, [offer(900)]) }
  game.current.temper.wariness = 10
  game.let_rival_move()

  // She holds 380 and her margin is 70. She guesses 3 * 60, where at first she'd guess 3 * 76.
  expect game.current.deal.price() == 490
}

test "neither side can move for the other" {
  opening = Game(0, :soraya)
  var game = copy opening
  game.let_rival_move()
  expect game == opening

  game.play(offer(1200))
  waiting = copy game
  for move in [offer(50), :accept, :walk_away] { game.play(move) }
  expect game == waiting and waiting.current.deal.price() == 1200
}
