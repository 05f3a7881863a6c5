import test_tabs { BoundingBox, BrowserTab, css, wait }
import ../pages { open_deal, open_market_two }
import ../rules/cards { Card }
import ../rules/deal { Move }
import ../rules/samples { coarse_knots, fine_dye, gold_tassels, moth_damage, offer, signed_piece }

with test_tabs

const moves: List<Move> = [
  offer(800, shown: fine_dye),
  offer(600),
  offer(700),
  offer(500, shown: coarse_knots),
]

// The player holds 260, so the scale runs from 200 to 900, at 328 / 700 units to a coin.
test "each offer is drawn at its price, a rung below the last" {
  tab = open_deal(:seller, moves)
  expect tab.texts(css(".tick")) == ["200", "300", "400", "500", "600", "700", "800", "900"]
  expect tab.attribute(css("polyline"), "points") == "349,37 255,64 302,91 209,118"
  expect tab.attribute(css(".offer", showing: "600"), "transform") == "translate(255 64)"
  expect tab.texts(css(".offer.player .price")) == ["800", "700"]
  expect tab.texts(css(".offer-label")) == ["Fine dye", "silence", "silence", "Coarse knots"]
  tab.type("Your price", "550")
  expect tab.attribute(css(".draft"), "transform") == "translate(232 145)"
}

test "the band and the guess come from the cards that the player has seen" {
  tab = open_deal(:seller, moves)
  expect tab.is_visible("Your guess at its worth is 600. It must be from 360 to 680.")
  expect tab.attribute(css(".possible"), "x") == "143"
  expect tab.attribute(css(".possible"), "width") == "150"
  expect (tab.attribute(css(".guess"), "style") else "").contains("255px")
  expect tab.count(css(".worth")) == 0
}

test "the true worth is marked once the deal is over" {
  tab = open_deal(:seller, moves + [:accept])
  expect (tab.attribute(css(".worth"), "style") else "").contains("274px")
}

test "the coins and the chart agree on the bonus that's left" {
  tab = open_deal(:seller, moves)
  expect tab.texts(css(".bonus b")) == ["100"] and tab.texts(css(".rung.current")) == ["100"]
  expect tab.count(css(".coin:not(.spent)")) == 5
}

test "the scale stretches to hold an outlandish offer" {
  tab = open_deal(:seller, [offer(1200), offer(50)])
  expect tab.attribute(css("polyline"), "points") == "396,37 68,64"
}

test "a typed price that's beyond the scale is drawn at its edge, until it's offered" {
  tab = open_market_two(1)
  tab.type("Your price", "1200")
  expect tab.texts(css(".tick")).join(" ") == "200 300 400 500 600 700 800 900"
  expect tab.texts(css(".draft")) == ["1200"]
  expect tab.attribute(css(".draft"), "transform") == "translate(396 37)"
  expect tab.attribute(css(".tick", showing: "900"), "x") == "396"
  tab.press("enter")
  expect tab.texts(css(".tick")).join(" ") == "200 300 400 500 600 700 800 900 1000 1100 1200"
}

test "the player's offers are marked as theirs when they're buying too" {
  tab = open_deal(:buyer, moves[..3])
  expect tab.texts(css(".offer.player .price")) == ["600"]
}

test "the worth is only called certain once the rival's last card is shown" {
  bids = [coarse_knots, signed_piece, gold_tassels].flat_map(card => [
    offer(900),
    offer(500, shown: card),
  ])
  expect open_deal(:seller, bids[..4])
    .is_visible("Your guess at its worth is 620. It must be from 480 to 640.")
  expect open_deal(:seller, bids).is_visible("You've seen every card, and it's worth 640.")
}

// The guess is 560, and a bid's label reads back from its price toward the lower ones.
test "the line of the guess breaks for a label, and only for one that it would cross" {
  crossed = open_deal(:seller, [offer(900), offer(700, shown: coarse_knots)])
  expect crossed.attribute(css(".guess path"), "d") == "M0 20V54M0 74V240"
  clear = open_deal(:seller, [offer(900), offer(500, shown: coarse_knots)])
  expect clear.attribute(css(".guess path"), "d") == "M0 20V240"
}

// The stretches of the guess's or the worth's line, as the browser has placed them.
fn strokes(tab: BrowserTab, marker: Str) -> List<BoundingBox> {
  chart = tab.bounding_box(css(".ladder"))
  zoom = chart.width / 420.0
  label = tab.bounding_box(css("{marker} text"))
  path = tab.attribute(css("{marker} path"), "d") else panic("a line has a path")
  path.split_text("M0 ").list()[1..].map(stretch => {
    ends = stretch.split('V').list().map(y => y.to_float() else panic("{y} isn't a number"))
    BoundingBox {
      x: label.x + label.width / 2.0 - 1.0,
      y: chart.y + ends[0] * zoom,
      width: 2.0,
      height: (ends[1] - ends[0]) * zoom,
    }
  })
}

test "neither the guess's line nor the worth's touches a label, on a phone or a laptop" {
  set_time_limit(120s)
  cards: List<Card?> = [moth_damage, coarse_knots, none, gold_tassels, fine_dye, signed_piece]
  (ask, bid) = each((400, 650), (460, 720), (520, 800), (580, 860), (880, 300))
  offers = List.filled_by(6, i => offer(if i % 2 == 0 { ask } else { bid }, shown: cards[i]))
  tab = open_deal(:seller, offers[..each(4, 6)])
  for (marker, step) in [(".guess", css("#accept")), (".worth", "Next rug")] {
    for window in [320, 1280] {
      tab.resize(window, 800)
      wait(1s)
      for stroke in strokes(tab, marker) {
        expect not tab.bounding_boxes(css(".offer-label")).any(label => label.overlaps(stroke))
      }
    }

    tab.click(step)
  }
}
