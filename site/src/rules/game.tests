import ./cards { Hand }
import ./samples { ana_and_ben, fine_dye, first_release, offer, round_after }
import ./saved { Saved }

test "every deal has one card for each aspect, and the player sells and buys by turns" (
  market: Market,
) {
  var game = Game(market, :tobias)
  for index in 0..deals_in_game {
    deal = copy game.current.deal
    aspects = (deal.seller.hand[..] + deal.buyer.hand[..]).map(card => Int(card.aspect))
    expect aspects.sorted() == [0, 1, 2, 3, 4, 5]
    expect game.current.player == [Side.seller, :buyer][index % 2]
    expect not game.is_over()
    game.let_rival_move()
    game.play(:walk_away)
    game.next_deal()
  }

  expect game.is_over() and game.settled().size == 8
}

test "a market has the same rugs whoever the rival is" (market: Market) {
  expect Game(market, :tobias).current.deal == Game(market, :ilyas).current.deal
}

// The hands of all eight deals, in a game where the player tries these moves and then walks away.
fn hands_in(market: Market, rival: Rival, moves: [Move]) -> List<(Hand, Hand)> {
  var game = Game(market, rival)
  for move in moves + List.filled(deals_in_game, Move.walk_away) {
    game.let_rival_move()
    game.play(move)
    game.next_deal()
  }

  (game.earlier + [game.current]).map(round => (round.deal.seller.hand, round.deal.buyer.hand))
}

test "all eight rugs are the same whoever the rival is, and however they're played" (
  market: Market,
  rival: Rival,
  moves: List<Move>,
) {
  expect hands_in(market, rival, moves) == hands_in(market, :soraya, [])
}

test "a link that was shared from the first release still deals the same rugs" {
  rounds = (json.decode<Saved>(first_release).game else panic("it has a game")).settled()
  expect rounds.size == 8
  expect hands_in(4242, :ilyas, [])
    == rounds.map(round => (round.deal.seller.hand, round.deal.buyer.hand))
}

// 5,000 markets have 40,000 rugs. The tests of chance allow five standard deviations either way,
// and since a market's cards are fixed, they give the same answer on every run.
fn many_rounds() -> List<Round> {
  List.filled_by(40_000, i => rivals_round(i / 8 * 20, i % 8, :soraya, 6))
}

fn cards_of(round: Round) -> List<Card> { round.deal.seller.hand[..] + round.deal.buyer.hand[..] }

test "each aspect has each grade with equal chances, and is as likely to be anywhere in the hands" {
  var grades = List.filled(6 * 5, 0), places = List.filled(6 * 6, 0)
  for round in many_rounds() {
    for place, card in cards_of(round) {
      grades[Int(card.aspect) * 5 + Int(card.grade)] += 1
      places[Int(card.aspect) * 6 + place] += 1
    }
  }

  for count in grades { expect (count - 8000).abs() <= 400 }
  for count in places { expect (count - 6667).abs() <= 375 }
}

test "one card's grade says nothing about another's" {
  var pairs = Map<(Int, Int, Grade, Grade), Int>()
  for round in many_rounds() {
    cards = cards_of(round)
    for later in 1..6 {
      for earlier in 0..later {
        pairs.get_or_insert((earlier, later, cards[earlier].grade, cards[later].grade), 0) += 1
      }
    }
  }

  expect pairs.size == 15 * 25
  for _, count in pairs { expect (count - 1600).abs() <= 200 }
}

test "every bluff is as likely as any other" {
  var bluffs = List.filled(81, 0)
  for round in many_rounds() {
    bluffs[round.temper?.bluff else panic("a rival has a temper")] += 1
  }

  for count in bluffs { expect (count - 494).abs() <= 110 }
}

expect Grade.all.map(grade => grade.value) == [20, 60, 100, 140, 180]

test "any moves at all leave a game that can be saved and read back" (
  market: Market,
  rival: Rival,
  moves: List<Move>,
) {
  var game = Game(market, rival)
  for move in moves {
    game.play(move)
    game.let_rival_move()
    game.next_deal()
  }

  expect json.decode<Game>(json.encode(game)) == game
}

test "a rival grows warier when they were fooled, and less so when they erred against you" {
  expect wariness_after(round_after(:seller, [offer(700, shown: fine_dye), :accept])) == 7
  expect wariness_after(round_after(:seller, [offer(700), :accept])) == 5
}

test "what the rival learned is carried into the next deal" (market: Market) {
  var game = Game(market, :soraya)
  game.play(:walk_away)
  held = game.current.value_held_by(:seller)
  game.next_deal()
  expect game.current.temper?.wariness == if held < 300 { 7 } else if held > 300 { 5 } else { 6 }
}

test "the true worth is always within the range that the player is told" (
  market: Market,
  rival: Rival,
) {
  var game = Game(market, rival)
  while not game.is_over() {
    game.let_rival_move()
    (least, most) = game.current.seat().possible_worth()
    expect least <= game.current.deal.worth() <= most
    stubborn = if game.current.player == :seller { offer(1200) } else { offer(50) }
    game.play(if game.current.deal.offer_count() < 8 { stubborn } else { :walk_away })
    game.next_deal()
  }
}

test "the rival haggles with the wariness that they've learned, and not their first" {
  wary = Temper { ..samples.soraya, wariness: 10 }
  var game = Game { market: 0, current: round_after(:seller, [offer(900)], temper: wary) }
  game.let_rival_move()

  // She holds 380 and her margin is 70. She guesses 3 * 60, where at first she'd guess 3 * 76.
  expect game.current.deal.price() == 490
}

test "neither side can move for the other" {
  opening = Game(0, :soraya)
  var game = copy opening
  game.let_rival_move()
  expect game == opening

  game.play(offer(1200))
  waiting = copy game
  for move in [offer(50), :accept, :walk_away] { game.play(move) }
  expect game == waiting and waiting.current.deal.price() == 1200
}

test "a game against a rival is saved just as it was before friends could play" {
  expect json.encode(json.decode<Saved>(first_release))
    == first_release.utf8_lossy().replace("\n", "")
}

test "friends get a lone player's rugs, make every move themselves, and can save at any point" (
  market: Market,
  moves: List<Move>,
) {
  var game = Game.between(market, ana_and_ben())
  for move in moves + List.filled(deals_in_game, Move.walk_away) {
    var expected = copy game.current.deal
    expected.play(expected.turn(), move) catch _ {}
    game.play(move)
    game.let_rival_move()
    expect game.current.deal == expected
    expect json.decode<Game>(json.encode(game)) == game
    game.next_deal()
  }

  expect game.settled().map(round => (round.deal.seller.hand, round.deal.buyer.hand))
    == hands_in(market, :soraya, [])
  for round in game.settled() {
    expect round.wariness_toward(:seller) == 10 and round.wariness_toward(:buyer) == 10
  }
}

test "a saved game isn't read if it has both friends and a rival, or neither, or a bad name" {
  honest = json.encode(Game.between(2, ana_and_ben()))
  names = `,"friends":{"first":"Ana","second":"Ben"}`
  expect json.try_decode<Game>(honest) is not none and honest.contains(names)
  for forged in [
    honest.replace(names, ""),
    json.encode(Game(2, :soraya)).replace(`"market":2`, `"market":2` + names),
    honest.replace("Ben", "Ana"),
    honest.replace("Ben", " "),
    honest.replace("Ben", "Bartholomewww"),
  ] {
    expect json.try_decode<Game>(forged) is none
  }
}

test "a rematch can be in any market but the last one" {
  game = Game.between(2, ana_and_ben())
  markets = [0, 1, 2, 99_998].filter_map(drawn => game.rematch(drawn)?.market)
  expect markets == [0, 1, 3, 99_999]
}

test "a game continues each of its earlier states, and none of its later ones" {
  var game = Game.between(2, ana_and_ben())
  var states: List<Game> = [game]
  for move in [offer(600), offer(400), :accept, :walk_away] {
    game.play(move)
    states.push(game)
    if game.current.deal.is_over() {
      game.next_deal()
      states.push(game)
    }
  }

  for i, one in states {
    for j, another in states { expect one.continues(another) == (i >= j) }
  }
}

test "another market, rival, pair of names or offer makes another game" {
  friends = Game.between(2, ana_and_ben())
  expect not Game(3, :soraya).continues(Game(2, :soraya))
  expect not Game(2, :ilyas).continues(Game(2, :soraya))
  expect not Game.between(2, ana_and_ben().swapped()).continues(friends)

  var one = copy friends, another = copy friends
  one.play(offer(600))
  another.play(offer(605))
  expect not one.continues(another)
}
