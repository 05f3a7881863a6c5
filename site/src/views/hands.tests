import test_tabs { css }
import ../pages { open_deal }
import ../rules/samples { coarse_knots, fine_dye, offer }

with test_tabs

test "the player sees their own cards, and only those of the rival's that were shown" {
  tab = open_deal(:seller, [offer(800, shown: fine_dye), offer(625, shown: coarse_knots)])
  expect tab.texts(css(".hand.player .title")) == ["Fine dye", "Moth damage", "Plain wool"]
  expect tab.texts(css(".hand.player .value")) == ["140", "20", "100"]
  expect tab.texts(css(".hand.player .caption")) == ["Shown", "Their guess: 88", "Their guess: 88"]
  expect tab.texts(css(".hand.opponent .title")) == ["Coarse knots"]
  expect tab.texts(css(".hand.opponent .caption"))
    == ["Shown", "Your guess: 120", "Your guess: 120"]
  expect tab.is_disabled("Show Fine dye, worth 140")
}

test "the rug gives nothing away until the deal is over" {
  secrets = css(".fringe-superb, .stamp-fine")
  open = open_deal(:seller)
  expect open.count(css(".rug .holes")) == 1 and open.count(secrets) == 0
  expect open.attribute(css(".rug"), "aria-label")
    == "The Jade Kazak. Known: Fine dye, Moth damage, Plain wool"

  over = open_deal(:seller, [:walk_away])
  expect over.count(secrets) == 3
  expect over.texts(css(".hand.opponent .title"))
    == ["Coarse knots", "Gold tassels", "Signed piece"]
}

test "picking a card says what the rival would make of it, and picking it again puts it back" {
  tab = open_deal(:seller)
  forecast = css(".impression p:first-of-type")
  silence: List<Text> = ["Soraya takes them for 300. Say nothing, and that becomes 228."]
  expect tab.is_visible("Your cards add up to 260") and tab.texts(forecast) == silence
  tab.click("Show Fine dye, worth 140")
  expect tab.texts(forecast)
    == ["Soraya takes them for 300. Show “Fine dye”, and that becomes 316."]
  tab.click("Show Fine dye, worth 140")
  expect tab.texts(forecast) == silence
}

test "a forecast is marked as good or bad for the side that the player is on" {
  tab = open_deal(:buyer, [offer(700)])
  tab.click("Show Gold tassels, worth 180")
  expect tab.texts(css(".impression .worse")) == ["476"]
  tab.click("Show Coarse knots, worth 60")
  expect tab.texts(css(".impression .better")) == ["284"]
}
