import test_tabs { BrowserTab, css, wait }
import ../pages { make_offer, open_deal, open_market_two }

test "the rival says what they're showing and asking" with test_tabs {
  tab = open_deal(:buyer)
  expect tab.texts(css("blockquote p")).is_empty()
  wait(2s)
  expect tab.texts(css("blockquote strong")) == ["Look: fine dye. Yours for 640."]
  expect tab.is_visible("Wariness 6/10")
}

// Makes an offer with the card for this aspect, or in silence, and gives the rival's remark.
fn remark_on(tab: BrowserTab, price: Int, aspect: Str?) -> Text {
  make_offer(tab, price, showing: aspect)
  wait(2s)
  tab.texts(css("blockquote p"))[0]
}

test "a rival who has seen the fringe doesn't take the dye for the seller's best" with test_tabs {
  (rival, first_remark, first_bid, second_bid) = each(
    ("Ilyas", "Hm. So that is the best of them.", 515, 425),
    ("Tobias", "Goodness, I'd never have spotted that.", 575, 500),
  )
  tab = open_market_two(1, against: rival)
  expect remark_on(tab, 900, "Fringe") == first_remark and tab.is_visible("Accept {first_bid}")
  expect not remark_on(tab, 900, "Dye").contains("best")
  expect tab.is_visible("Accept {second_bid}")
}

test "a buyer's best card is their lowest" with test_tabs {
  tab = open_market_two(8, against: "Ilyas")
  expect remark_on(tab, 100, "Dye") == "Hm. So that is the best of them."
  expect not remark_on(tab, 100, "Wool").contains("best")
}

test "a first card is taken for the best, though a better one is face down" with test_tabs {
  tab = open_market_two(1, against: "Ilyas")
  expect remark_on(tab, 900, "Dye") == "A poor card, and still your best. Noted."
  expect tab.is_visible("Accept 290")
}

test "Soraya hears a silence after a card, and then another" with test_tabs {
  tab = open_market_two(1)
  _ = remark_on(tab, 900, "Fringe")
  expect tab.is_visible("Accept 545")
  expect remark_on(tab, 900, none) == "If the rest were good news, you'd have told me."
  expect tab.is_visible("I'll give 530.")
  expect remark_on(tab, 900, none) == "Silent again? Then it's worse than I thought."
  expect tab.is_visible("Look: tight knots. I'll give 530.")
}

test "Ilyas has nothing to learn from a hand that's all been shown" with test_tabs {
  tab = open_market_two(1, against: "Ilyas")
  for (aspect, bid) in [("Fringe", 515), ("Origin", 485)] {
    _ = remark_on(tab, 900, aspect)
    expect tab.is_visible("Accept {bid}")
  }

  expect remark_on(tab, 900, "Dye") == "At last, nothing left to guess."
  tab.click(css("#accept", showing: "Accept 485"))
  expect tab.is_visible("Sold for 485. It was worth 520.")
  expect tab.texts(css(".part-list dd")) == ["+30", "0", "+20", "−55"]
  expect tab.texts(css(".split span")) == ["You −5", "Ilyas +65", "the bonus 60"]
  expect tab.texts(css("blockquote p")) == ["Consider the difference a fee for the lesson."]
  expect tab.texts(css(".lesson")).join("") == ""
}
