import test_tabs { css, open_tab }

with test_tabs

test "the rival who's chosen is the one who's played, at their first wariness" {
  (name, wariness) = each(("Tobias", 3), ("Soraya", 6), ("Ilyas", 9))
  tab = open_tab("/")
  tab.click(css(".rival", showing: name))
  expect tab.texts(css(".who h2, .who small")) == ["{name}", "Wariness {wariness}/10"]
}

test "the card on the first screen turns over and shows on the rug" {
  tab = open_tab("/")
  expect tab.count(css(".holes")) == 0
  tab.click("Turn the card over")
  expect tab.is_visible("Moth damage") and tab.count(css(".holes")) == 1
}
