import test_tabs { BrowserTab, css, role, wait }
import ../pages {
  controls_in, is_in_window, make_offer, offer_as, open_deal, open_friends, open_market_two,
  saved_game, says_you, sell_first_rug, storage_key,
}
import ../rules/cards { Side }
import ../rules/deal { Move }
import ../rules/game { Game, Market }
import ../rules/rival { Rival }
import ../rules/samples { coarse_knots, fine_dye, moth_damage, offer, plain_wool, round_after }

with test_tabs

test "accepting turns the cards over and accounts for the gain" {
  tab = open_deal(:seller, [offer(900, shown: fine_dye), offer(625, shown: coarse_knots)])
  tab.click(css("#accept"))
  expect tab.is_visible("Sold for 625. It was worth 640.")
  expect tab.is_visible("Soraya hid: gold tassels (180), signed piece (140).")
  expect tab.texts(css(".part-list dd")) == ["+70", "+56", "−80", "+9"]
  expect tab.texts(css(".split span")) == ["You +55", "Soraya +85", "the bonus 140"]
  expect tab.is_visible("Soraya has seen what you hid, and will be warier of your silence.")
  expect tab.is_focused(role(:heading, "Sold for 625. It was worth 640."))
}

test "a buyer's account runs the other way" {
  tab = open_deal(:buyer, [offer(760, shown: fine_dye), :accept])
  expect tab.is_visible("Bought for 760. It was worth 640.")
  expect tab.texts(css(".part-list dd")) == ["+80", "+80", "−40", "−160"]
  expect tab.texts(css(".split span")) == ["You −40", "Soraya +200", "the bonus 160"]
}

test "walking away says who left, and forfeits the bonus" {
  tab = open_deal(:seller)
  tab.click("Walk away")
  expect tab.is_visible("You walked away. It was worth 640.")
  expect tab.texts(css(".split span")) == ["You 0", "Soraya 0", "the bonus 0"]

  spurned = open_deal(:buyer, List.filled(8, offer(100)))
  wait(2s)
  expect spurned.is_visible("Soraya walked away. It was worth 640.")
}

test "the next rug starts afresh, with the roles swapped" {
  tab = open_deal(:seller)
  tab.type("Your price", "1111")
  tab.click("Walk away")
  tab.click("Next rug")
  expect tab.is_visible("You're buying the Midnight Shiraz")
  expect tab.value("Your price") != "1111" and tab.texts(css(".bonus b")) == ["160"]
}

test "a rival who guessed right learns nothing, and one who doubted too much says so" {
  all_three =
    [fine_dye, plain_wool, moth_damage].flat_map(card => [offer(900, shown: card), offer(500)])
  expect open_deal(:seller, all_three + [:accept]).texts(css(".lesson")).join("") == ""
  expect open_deal(:seller, [offer(700), :accept]).texts(css(".lesson"))
    == ["Soraya guessed too low at your cards, and will trust your silence more."]
}

test "a rival who heard no silence doesn't claim to have doubted it" {
  // The player takes the first price, holding 260, and so the guess at each card is still 100.
  tab = open_market_two(2)
  tab.click(css("#accept"))
  expect tab.is_visible("Your cards add up to 260") and tab.is_visible("Soraya took them for 300.")
  expect tab.texts(css(".lesson"))
    == ["Soraya guessed too high at your cards, and will trust your silence more."]
}

test "a rival's reason for trusting more agrees with the figures beside it" (
  market: Market,
  rival: Rival,
  moves: List<Move>,
) {
  var game = Game(market, rival)
  for move in moves + List.filled(8, Move.walk_away) {
    game.let_rival_move()
    game.play(move)
    game.next_deal()
  }

  for round in game.settled() {
    words = lesson(round, "Soraya")
    trusts_more =
      wariness_after(round) < (round.temper?.wariness else panic("a rival has a temper"))
    error = round.guess_at(round.player) - round.value_held_by(round.player)
    expect words.contains("trust your silence more") == trusts_more
    expect words.contains("too high") == (trusts_more and error > 0)
    expect words.contains("too low") == (trusts_more and error < 0)
  }
}

test "more presses of Enter or the space bar after Accept don't skip the account" {
  tab = open_market_two(2)
  tab.focus(css("#accept", showing: "Accept 595"))
  for key in ["enter", "enter", "enter", "space"] { tab.press(key) }
  expect tab.is_visible("Deal 2 of 8")
  expect tab.is_focused(role(:heading, "Bought for 595. It was worth 440."))
  expect tab.texts(css(".split span")) == ["You −75", "Soraya +235", "the bonus 160"]
  expect tab.texts(css(".part-list div", showing: "What you kept face down"))
    == ["What you kept face down −40"]
  tab.press("tab")
  tab.press("enter")
  expect tab.is_visible("Deal 3 of 8")
}

test "an Enter that was meant for the price doesn't skip the account, even after a reload" {
  heading = role(:heading, "Sold for 300. It was worth 520.")
  tab = open_market_two(1)
  make_offer(tab, 300)
  wait(2s)
  tab.press("enter")
  expect tab.is_visible("Deal 1 of 8") and tab.is_focused(heading)
  expect tab.texts(css(".split span")) == ["You −140", "Soraya +300", "the bonus 160"]
  tab.reload()
  tab.press("enter")
  expect tab.is_visible("Deal 1 of 8") and tab.is_focused(heading)
  tab.click("Next rug")
  expect tab.is_visible("Deal 2 of 8")
}

test "a second press of the space bar on “Walk away” doesn't skip the account" {
  tab = open_market_two(1)
  tab.focus("Walk away")
  for _ in 0..2 { tab.press("space") }
  expect tab.is_visible("Deal 1 of 8")
  expect tab.is_focused(role(:heading, "You walked away. It was worth 520."))
}

test "a second Enter on the last Accept doesn't open the ledger" {
  tab = open_market_two(8)
  tab.focus(css("#accept"))
  for _ in 0..2 { tab.press("enter") }
  expect tab.is_visible("Bought for 640. It was worth 400.")
  expect not tab.is_visible("Soraya beat you by 480")
  tab.press("tab")
  tab.press("enter")
  expect tab.is_visible("Soraya beat you by 480")
}

const account_heading = css(".settlement h3")

// The keys for haggling leave the account as it is, and the way on is one Tab away.
fn expect_account_to_stay(tab: BrowserTab) {
  expect tab.is_focused(account_heading)
  account = tab.screen()
  for key in ["enter", "space", "enter"] { tab.press(key) }
  expect tab.screen() == account
  tab.press("tab")
  expect tab.is_focused(css("#next"))
}

fn controls_after(player: Side, moves: [Move], selector: Str) -> List<Text> {
  tab = open_deal(player, moves)
  controls = controls_in(tab, selector)
  tab.close()
  controls
}

test "whichever control and key end a deal, the focus goes to the account's heading" {
  set_time_limit(120s)
  key = each("enter", "space")
  moves = [offer(900), offer(300)]
  var endings = 0
  for control in controls_after(:seller, moves, "main") {
    tab = open_deal(:seller, moves)
    tab.type("Your price", "305")
    tab.press_in(control, key)
    wait(2s)
    if tab.is_visible(account_heading) {
      endings += 1
      expect_account_to_stay(tab)
    }

    tab.close()
  }

  // They're Accept, Walk away, and an offer that she takes, which Enter in the price makes too.
  expect endings == if key == "enter" { 4 } else { 3 }
}

test "wherever the focus is when the rival or another tab ends a deal, it goes to the heading" {
  set_time_limit(120s)
  (player, moves, ending) = each(
    (Side.seller, List.filled(1, offer(50)), "she accepts"),
    (Side.buyer, List.filled(8, offer(100)), "she walks away"),
    (Side.seller, List.filled(2, offer(700)), "another tab accepts"),
  )
  controls = controls_after(player, moves, "body")
  expect controls.size >= 2
  for control in controls {
    tab = open_deal(player, moves)
    tab.focus(control)
    if ending == "another tab accepts" {
      tab.store(:local, storage_key, saved_game([], round_after(player, moves + [:accept])))
    }

    wait(2s)
    expect_account_to_stay(tab)
    tab.close()
  }
}

test "if a deal ends behind a dialog, the heading gets the focus once that has closed" {
  (opener, closer) = each(("How to play", "Got it"), ("New game", "Keep playing"))
  tab = open_deal(:seller, [offer(50)])
  tab.click(opener)
  wait(2s)
  tab.press_in(closer, each("enter", "escape"))
  expect_account_to_stay(tab)
}

test "the whole account comes into view, whoever ends the deal and after a reload" {
  set_time_limit(120s)
  (width, height) = each((320, 568), (390, 844), (844, 390), (1280, 600))
  tab = open_deal(:seller)
  tab.resize(width, height)
  make_offer(tab, 50)
  wait(2s)
  expect is_in_window(tab, css(".settlement"), height)
  tab.reload()
  expect is_in_window(tab, css(".settlement"), height)

  for ending in [css("#accept"), "Walk away"] {
    tab.click("Next rug")
    wait(2s)
    tab.click(ending)
    expect is_in_window(tab, css(".settlement"), height)
    wait(1s)
  }
}

test "a double click that ends a deal doesn't leave the focus on the button that appears" {
  tab = open_market_two(1)
  tab.double_click("Walk away")
  tab.press("enter")
  expect tab.is_visible("Deal 1 of 8") and tab.is_focused(account_heading)
}

test "two friends' account has no cover, and gives the four parts of each one's gain by name" {
  tab = open_friends()
  sell_first_rug(tab)
  expect tab.texts(account_heading) == ["Ana sold to Ben for 540. It was worth 520."]
  expect tab.texts(css(".value")) == ["20", "140", "140", "20", "140", "60"]
  expect tab.texts(css(".part-table tr")) == [
    "Gained from Ana Ben",
    "Half the bonus +60 +60",
    "Own face-down cards +40 +80",
    "The other's face-down cards −80 −40",
    "Haggling +60 −60",
  ]
  expect tab.texts(css(".split span")) == ["Ana +80", "Ben +40", "the bonus 120"]
  expect tab.texts(css(".secrets")) == [
    "Ana hid: bleeding dye (20), factory copy (60).",
    "Ben hid: tight knots (140), thick pile (140).",
  ]
  expect tab.texts(css(".impression")) == [
    "Ben Buyer These add up to 300. Ana took them for 220.",
    "Ana Seller These add up to 220. Ben took them for 260.",
  ]
  expect tab.is_visible("Ana's last guess at its worth was 440, and Ben's was 560.")
  expect not says_you(tab) and tab.count(css(".lesson")) == 0
  expect_account_to_stay(tab)
  tab.reload()
  expect_account_to_stay(tab)
}

test "the second named sells the second rug, and the account names whoever walked away" {
  tab = open_friends()
  tab.click("I'm Ana")
  expect says_you(tab)
  tab.click("Walk away")
  expect tab.is_visible("Ana walked away. It was worth 520.")
  tab.click("Next rug")
  offer_as(tab, "Ben", 560, showing: "Fringe")
  tab.click("I'm Ana")
  tab.click("Walk away")
  expect tab.is_visible("Ana walked away. It was worth 440.") and not says_you(tab)
  expect tab.texts(css(".split span")) == ["Ana 0", "Ben 0", "the bonus 0"]
  expect_account_to_stay(tab)
}

test "friends who show every card know the worth, and gain nothing by silence" {
  tab = open_friends()
  offer_as(tab, "Ana", 700, showing: "Fringe")
  offer_as(tab, "Ben", 400, showing: "Wool")
  offer_as(tab, "Ana", 650, showing: "Origin")
  offer_as(tab, "Ben", 450, showing: "Knots")
  offer_as(tab, "Ana", 600, showing: "Dye")
  offer_as(tab, "Ben", 480, showing: "Pile")
  offer_as(tab, "Ana", 560)
  offer_as(tab, "Ben", 525)
  tab.click("I'm Ana")
  expect tab.is_visible("You've seen every card, and it's worth 520.")
  tab.click(css("#accept"))
  expect tab.texts(css(".secrets")) == ["Ana hid nothing.", "Ben hid nothing."]
  expect tab.texts(css(".part-table tbody tr")) == [
    "Half the bonus +10 +10",
    "Own face-down cards 0 0",
    "The other's face-down cards 0 0",
    "Haggling +5 −5",
  ]
  expect tab.texts(css(".split span")) == ["Ana +15", "Ben +5", "the bonus 20"]
}
