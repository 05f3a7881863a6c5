import test_tabs { BrowserTab, css, open_tab, wait }
import ../pages { controls_in, open_deal }
import ../rules/samples { coarse_knots, fine_dye, offer }

with test_tabs

const ask = css("#offer")
const accept = css("#accept")

test "an offer shows the card that was picked, and the rival answers it" {
  tab = open_deal(:seller)
  expect tab.value("Your price") == "640" and not tab.is_visible(accept)
  tab.type("Your price", "900")
  tab.click("Show Fine dye, worth 140")
  expect tab.is_visible("Ask 900 and show Dye") and tab.is_visible("If it's taken, about +420")
  tab.click(ask)
  expect tab.is_visible("Soraya is thinking…")
  wait(2s)
  expect tab.is_visible("Accept 625") and tab.is_visible("For you, about +135")
  expect tab.is_visible("Ask 900 in silence")
  expect tab.is_visible("A counteroffer shrinks the bonus to 120.")
}

test "the same price gets a lower bid if it's asked in silence" {
  tab = open_deal(:seller)
  tab.type("Your price", "900")
  tab.press_in("Your price", "enter")
  wait(2s)
  expect tab.is_visible("Accept 540")
}

test "the slider, the steps and the field all set one price" {
  tab = open_deal(:seller)
  tab.type("Slide your price", "700")
  tab.click("Raise")
  expect tab.value("Your price") == "705"
  tab.type("Your price", "655")
  tab.click("Lower")
  expect tab.value("Slide your price") == "650" and tab.is_visible("Ask 650 in silence")
}

test "a price that's missing or out of range isn't offered" {
  tab = open_deal(:seller)
  for typed in ["", "49", "1201", "-5", "lots", "6.5", "9223372036854775807"] {
    tab.type("Your price", "600")
    tab.type("Your price", typed)
    tab.press_in("Your price", "enter")
    expect tab.is_visible("Name a whole price from 50 to 1200.")
  }
}

test "the player can't undercut a price that's already theirs for the taking" {
  tab = open_deal(:seller, [offer(900, shown: fine_dye), offer(625, shown: coarse_knots)])
  tab.type("Your price", "600")
  tab.press_in("Your price", "enter")
  expect tab.is_visible("You can already have 625, which is at least as good for you.")
}

test "a rival who's selling opens, even after a reload in the middle of thinking" {
  tab = open_deal(:buyer)
  wait(500ms)
  tab.reload()
  wait(2s)
  expect tab.is_visible("Accept 640") and tab.is_visible("Bid 600 in silence")
}

test "the eighth offer can be taken but not countered" {
  tab = open_deal(:seller, List.filled(4, [offer(900), offer(500)]).flat_map(pair => pair[..]))
  expect tab.is_visible("That was the last offer. Take it or leave it.")
  expect tab.is_visible("Accept 500") and not tab.is_visible(ask)
}

test "two tabs on one game get one answer between them" {
  first = open_deal(:seller)
  second = open_tab("/")
  first.type("Your price", "900")
  first.click(ask)
  second.press_in("Your price", "enter")
  wait(5s)
  for tab in [first, second] { expect tab.is_visible("Accept 540") }
}

test "a buyer may bid below the asking price, but not above it" {
  tab = open_deal(:buyer, [offer(700)])
  tab.type("Your price", "705")
  expect tab.is_visible("You can already have 700, which is at least as good for you.")
  tab.type("Your price", "695")
  tab.click(ask)
  expect tab.is_visible("Soraya is thinking…")
}

test "the player can't counter with the very price that they've been offered" {
  tab = open_deal(:buyer, [offer(700)])
  tab.type("Your price", "700")
  tab.press_in("Your price", "enter")
  expect tab.is_visible("You can already have 700, which is at least as good for you.")
}

test "a buyer can make the eighth offer, and show a card with it" {
  tab = open_deal(:buyer, List.filled(7, offer(900)))
  tab.type("Your price", "700")
  tab.click("Show Coarse knots, worth 60")
  tab.click(ask)
  expect tab.texts(css(".offer-label")).last() == "Coarse knots" and tab.count(css(".offer")) == 8
  expect tab.is_disabled("Show Gold tassels, worth 180")
}

fn hold_enter_in(tab: BrowserTab, control: Str) {
  tab.focus(control)
  tab.key_down("enter")
  for _ in 0..8 {
    wait(500ms)
    tab.key_repeat("enter")
  }

  tab.key_up("enter")
}

test "holding Enter in the price makes one offer, and doesn't counter the answer unseen" {
  tab = open_deal(:seller)
  tab.type("Your price", "900")
  hold_enter_in(tab, "Your price")
  expect tab.texts(css(".offer .price")) == ["900", "540"]
}

test "holding Enter on any control does what one press does" {
  set_time_limit(120s)
  moves = [offer(900), offer(500)]
  first = open_deal(:seller, moves)
  controls = controls_in(first, "main")
  first.close()
  expect controls.size >= 10
  for control in controls {
    pressed = open_deal(:seller, moves)
    pressed.press_in(control, "enter")
    wait(4s)
    once = pressed.screen()
    pressed.close()

    held = open_deal(:seller, moves)
    hold_enter_in(held, control)
    expect held.screen() == once
    held.close()
  }
}

test "Lower and Raise go on from a price that's too high or isn't whole" {
  tab = open_deal(:seller)
  tab.type("Your price", "1250")
  tab.click("Lower")
  expect tab.value("Your price") == "1195"
  tab.type("Your price", "650.5")
  tab.click("Raise")
  expect tab.value("Your price") == "655"
}

test "Lower and Raise make a small step from the nearest legal price, or else from the first one" {
  starts: List<(Text, Int)> = [
    ("653", 653), (" 700 ", 700), ("49", 50), ("-5", 50), ("1201", 1200), ("702.25", 702),
    ("99999999999999999999", 1200), ("", 640), ("lots", 640),
  ]
  tab = open_deal(:seller)
  for (typed, start) in starts {
    for (button, direction) in [("Lower", -1), ("Raise", 1)] {
      tab.type("Your price", typed)
      tab.click(button)
      price = as_price(tab.value("Your price")) else panic("a step gives a legal price")
      expect 0 <= (price - start) * direction <= 7
    }
  }
}
