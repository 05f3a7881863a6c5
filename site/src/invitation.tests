import test_tabs { BrowserTab, css, open_tab, wait }
import ./pages { open_deal }
import ./rules/game { Game }

with test_tabs

test "an invitation deals that market's rugs, and then leaves the address" {
  tab = open_tab("/?market=4242")
  tab.click(css("#ilyas"))
  hand = Game(4242, :ilyas).current.deal.seller.hand
  expect tab.texts(css(".hand.player .title")) == hand.map(card => "{card.title()}")
  expect not tab.address().contains("market")
}

// Walks away from all eight deals, and lists each rug's name and six cards.
fn browse_rugs(tab: BrowserTab) -> List<Text> {
  var seen = List<Text>()
  for _ in 0..8 {
    wait(2s)
    tab.click("Walk away")
    seen.append(tab.texts(css(".sheet h2, .hand .title")))
    tab.click(css("#next"))
  }

  seen
}

test "a guest who follows the shared link sees the same eight rugs, and the next game doesn't" {
  yours = open_tab("/")
  yours.click(css("#tobias"))
  rugs = browse_rugs(yours)
  expect rugs.size == 8 * 7
  yours.click("Share these rugs")
  (_, query) = (yours.copied() else "").cut('?')

  theirs = open_tab("/?{query else ""}", browser: "guest")
  theirs.click(css("#ilyas"))
  expect browse_rugs(theirs) == rugs

  theirs.click("Play again")
  theirs.click(css("#ilyas"))
  expect browse_rugs(theirs) != rugs
}

test "following an invitation doesn't lose the game in progress" {
  tab = open_deal(:seller)
  tab.visit("/?market=4242")
  tab.click("Or go back to your own game.")
  expect tab.is_visible("Your cards add up to 260")
}

test "taking up an invitation asks before it replaces the game in progress" {
  tab = open_deal(:buyer)
  invited = open_tab("/?market=4242")
  invited.click(css("#ilyas"))
  expect tab.texts(css(".count, .who h2")) == ["Deal 2 of 8", "Soraya"]
  invited.click("Keep playing")
  expect tab.texts(css(".count, .who h2")) == ["Deal 2 of 8", "Soraya"]

  invited.click(css("#ilyas"))
  invited.click("Give up")
  hand = Game(4242, :ilyas).current.deal.seller.hand
  expect invited.texts(css(".hand.player .title")) == hand.map(card => "{card.title()}")
  expect tab.texts(css(".count, .who h2")) == ["Deal 1 of 8", "Ilyas"]
}

test "a damaged invitation is ignored" {
  for query in ["", "rugs", "-1", "100000"] {
    expect open_tab("/?market={query}").count(css(".invited")) == 0
  }

  expect open_tab("/?market=99999").count(css(".invited")) == 1
}
