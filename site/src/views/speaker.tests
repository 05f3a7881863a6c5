import test_tabs { BrowserTab, css, open_tab, wait }
import ../pages { open_deal }

test "the rival says what they're showing and asking" with test_tabs {
  tab = open_deal(:buyer)
  expect tab.texts(css("blockquote p")).is_empty()
  wait(2s)
  expect tab.texts(css("blockquote strong")) == ["Look: fine dye. Yours for 640."]
  expect tab.is_visible("Wariness 6/10")
}

fn open_market_two_against(rival: Str) -> BrowserTab {
  tab = open_tab("/?market=2")
  tab.click(css(".rival", showing: rival))
  tab
}

// Makes an offer with the card for this aspect, or in silence, and gives the rival's remark.
fn remark_on(tab: BrowserTab, price: Int, aspect: Str?) -> Text {
  if aspect is some(name) { tab.click(css(".yours button", showing: name)) }
  tab.type("Your price", "{price}")
  tab.press("enter")
  wait(2s)
  tab.texts(css("blockquote p"))[0]
}

test "a rival who has seen the fringe doesn't take the dye for the seller's best" with test_tabs {
  (rival, first_remark, first_bid, second_bid) = each(
    ("Ilyas", "Hm. So that is the best of them.", 515, 425),
    ("Tobias", "Goodness, I'd never have spotted that.", 575, 500),
  )
  tab = open_market_two_against(rival)
  expect remark_on(tab, 900, "Fringe") == first_remark and tab.is_visible("Accept {first_bid}")
  expect not remark_on(tab, 900, "Dye").contains("best")
  expect tab.is_visible("Accept {second_bid}")
}

test "a buyer's best card is their lowest" with test_tabs {
  tab = open_market_two_against("Ilyas")
  for _ in 1..8 {
    tab.click("Walk away")
    tab.click("Next rug")
    wait(2s)
  }

  expect remark_on(tab, 100, "Dye") == "Hm. So that is the best of them."
  expect not remark_on(tab, 100, "Wool").contains("best")
}

test "a first card is taken for the best, though a better one is face down" with test_tabs {
  tab = open_market_two_against("Ilyas")
  expect remark_on(tab, 900, "Dye") == "A poor card, and still your best. Noted."
  expect tab.is_visible("Accept 290")
}
