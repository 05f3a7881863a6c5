import test_tabs { css, open_tab }
import ./pages { open_deal }
import ./rules/game { Game }

with test_tabs

test "an invitation deals that market's rugs, and then leaves the address" {
  tab = open_tab("/?market=4242")
  tab.click(css("#ilyas"))
  hand = Game(4242, :ilyas).current.deal.seller.hand
  expect tab.texts(css(".yours .title")) == hand.map(card => "{card.title()}")
  expect not tab.address().contains("market")
}

test "following an invitation doesn't lose the game in progress" {
  tab = open_deal(:seller)
  tab.visit("/?market=4242")
  tab.click("Or go back to your own game.")
  expect tab.is_visible("Your cards add up to 260")
}

test "a damaged invitation is ignored" {
  for query in ["", "rugs", "-1", "100000"] {
    expect open_tab("/?market={query}").count(css(".invited")) == 0
  }

  expect open_tab("/?market=99999").count(css(".invited")) == 1
}
