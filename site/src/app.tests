// The page as a whole, played from one screen to the next.
import test_tabs { BrowserTab, css, open_tab, wait }
import ./pages { make_offer, open_deal, open_friends, open_market_two, open_saved, saved_game }
import ./rules/rival { Temper }
import ./rules/samples { offer, round_after, soraya }

with test_tabs

fn number_in(tab: BrowserTab, selector: Str) -> Int {
  tab.texts(css(selector))[0].replace("−", "-").to_int() else panic("{selector} isn't a number")
}

test "through a whole game, each gain follows from the cards, the price and the bonus" {
  tab = open_tab("/")
  tab.click(css("#soraya"))
  var score = 0
  for number in 1..=8 {
    expect tab.is_visible("Deal {number} of 8")
    is_selling = number % 2 == 1
    if is_selling {
      tab.type("Your price", "1200")
      tab.click(css("#offer"))
    }

    wait(2s)
    price = number_in(tab, ".offer:not(.player) .price")
    tab.click(css("#accept"))
    worth = tab.texts(css(".hand .value")).sum(value => value.to_int() else panic("not a value"))
    gain = if is_selling { 70 + price - worth } else { 80 + worth - price }
    score += gain
    expect number_in(tab, ".split b") == gain and number_in(tab, ".score b") == score
    tab.click(css("#next"))
  }

  expect tab.is_visible("Who profited from saying less?") and number_in(tab, "hgroup b") == score
  tab.reload()
  tab.click("Play again")
  expect tab.is_visible("Choose a rival for eight deals")
}

test "the deal in README.md runs as it's shown" {
  tab = open_market_two(1)
  expect tab.is_visible("You're selling the Copper Kazak")
  expect tab.texts(css(".hand.player .title")) == ["Bleeding dye", "Braided ends", "Factory copy"]
  expect tab.texts(css(".hand.player .value")) == ["20", "140", "60"]

  for (price, card, guess, bonus, answer, bonus_left) in [
    (700, some("Braided ends"), 316, 160, "Look: matted wool. I'll give 545.", 140),
    (600, none, 280, 120, "I'll give 530.", 100),
  ] {
    make_offer(tab, price, showing: card)
    expect tab.has_text(css(".impression"), "Soraya takes them for {guess}.")
    expect number_in(tab, ".bonus b") == bonus
    wait(2s)
    expect tab.is_visible(answer) and number_in(tab, ".bonus b") == bonus_left
  }

  tab.click(css("#accept"))
  expect tab.is_visible("Sold for 530. It was worth 520.")
  expect tab.is_visible("Soraya hid: tight knots (140), thick pile (140).")
  expect tab.texts(css(".split span")) == ["You +60", "Soraya +40", "the bonus 100"]
  expect tab.texts(css(".part-list dd")) == ["+50", "+60", "0", "−50"]
}

test "the page shows what the rival has learned, and their answer follows it" {
  round = round_after(:seller, [], temper: Temper { ..soraya, wariness: 10 })
  tab = open_saved(saved_game([], round))
  expect tab.is_visible("Wariness 10/10")
  expect tab.texts(css(".impression .worse")) == ["180"]
  tab.type("Your price", "900")
  tab.click(css("#offer"))
  wait(2s)
  expect tab.is_visible("Accept 490")
}

test "clicking at random never breaks the page" {
  set_time_limit(120s)
  open_deal(:seller).run_random_steps(60)
}

test "a double click makes one move, and not another on the button that appears" {
  tab = open_deal(:buyer, [offer(700)])
  tab.double_click(css("#accept"))
  expect tab.is_visible("Bought for 700. It was worth 640.")
  tab.double_click("Next rug")
  expect tab.is_visible("Deal 3 of 8") and tab.count(css(".settlement")) == 0
}

test "clicking at random never breaks a game between friends" {
  set_time_limit(120s)
  open_friends().run_random_steps(60)
}
