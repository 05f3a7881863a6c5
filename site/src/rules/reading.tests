import ./samples { coarse_knots, fine_dye, gold_tassels, moth_damage, plain_wool }

const silence = Offer { price: 600 }

fn showing(card: Card) -> Offer { Offer { price: 600, shown: card } }

fn guesses(side: Side, offers: [Offer], wariness: Wariness) -> List<Int> {
  List.filled_by(offers.size + 1, n => Reading.of(side, offers[..n]).card_guess(wariness))
}

test "each silence halves the distance to the card that's worst for its holder" {
  silences = List.filled(4, silence)
  expect guesses(:seller, silences, 10) == [100, 60, 40, 30, 25]
  expect guesses(:buyer, silences, 10) == [100, 140, 160, 170, 175]
}

test "a trusting listener makes less of the same silence" {
  expect guesses(:seller, [silence, silence], 3) == [100, 88, 82]
}

test "the card that's shown is taken as a ceiling on those that aren't" {
  expect guesses(:seller, [showing(gold_tassels)], 10) == [100, 100]
  expect guesses(:seller, [showing(fine_dye), showing(plain_wool)], 10) == [100, 80, 60]
  expect guesses(:buyer, [showing(coarse_knots), silence], 10) == [100, 120, 150]
}

test "a hand's guess is its shown cards and a guess at each of the rest" {
  offers = [showing(fine_dye), showing(plain_wool), showing(moth_damage)]
  expect Reading.of(:seller, offers[..1]).hand_guess(10) == 140 + 2 * 80
  expect Reading.of(:seller, offers).hand_guess(10) == 260
}

test "after enough silence, even a flaw is worth showing" {
  reading = Reading.of(:seller, [silence, silence, silence])
  expect reading.after(coarse_knots).hand_guess(10) == 120
  expect reading.after(none).hand_guess(10) == 75
}
