import test_tabs { BoundingBox, BrowserTab, css, open_tab, role, wait }
import ../pages { make_offer, offer_as, open_friends, save_unheard, saved_text, storage_key }

with test_tabs

fn is_covered_for(tab: BrowserTab, name: Str) -> Bool {
  tab.texts(css("h1")) == ["Pass to {name}"] and tab.count(css(".stall, .face")) == 0
}

test "a cover comes before each turn, and each friend sees only their own cards" {
  tab = open_friends()
  expect is_covered_for(tab, "Ana") and tab.is_visible("No offers yet.")
  expect tab.is_visible("Ana is selling the Copper Kazak to Ben")
  expect tab.texts(css(".count, .score")) == ["Deal 1 of 8", "Ana 0", "Ben 0"]
  expect tab.attribute(css(".rug"), "aria-label") == "The Copper Kazak. Known: nothing yet"

  tab.click("I'm Ana")
  expect tab.texts(css(".value")) == ["20", "140", "60"]
  expect tab.is_visible("Your guess at its worth is 520. It must be from 280 to 760.")
  expect tab.texts(css(".nameplate h2")) == ["Ben"] and tab.count(css(".portrait, blockquote")) == 0
  expect tab.is_visible("Ben takes them for 300. Say nothing, and that becomes 180.")
  tab.click(css("#offer", showing: "Ask 600 in silence"))

  expect is_covered_for(tab, "Ben") and tab.texts(css(".bonus b")) == ["160"]
  expect tab.texts(css(".cover li")) == ["Ana asked 600 in silence"]
  cover = tab.screen()
  wait(10s)
  expect tab.screen() == cover

  tab.click("I'm Ben")
  expect tab.texts(css(".title")) == ["Matted wool", "Tight knots", "Thick pile"]
  expect tab.is_visible("Your guess at its worth is 480. It must be from 360 to 840.")
  expect tab.value("Your price") == "400" and tab.is_visible("You're buying the Copper Kazak")
  expect tab.texts(css(".nameplate h2")) == ["Ana"]
}

test "a turn starts with no card picked, at that player's own last price" {
  tab = open_friends()
  offer_as(tab, "Ana", 610)
  offer_as(tab, "Ben", 430, showing: "Matted wool")
  expect tab.texts(css(".cover li"))
    == ["Ana asked 610 in silence", "Ben bid 430 and showed Matted wool (20)"]
  expect tab.attribute(css(".rug"), "aria-label") == "The Copper Kazak. Known: Matted wool"

  tab.click("I'm Ana")
  expect tab.is_visible("Ask 610 in silence") and tab.count(css(`[aria-pressed="true"]`)) == 0
  expect tab.texts(css(".sheet figcaption b")) == ["440"]
  make_offer(tab, 430)
  expect tab.is_visible("You can already have 430, which is at least as good for you.")
  tab.click("Show Braided ends, worth 140")
  make_offer(tab, 540)

  tab.click("I'm Ben")
  expect tab.is_visible("Bid 430 in silence") and tab.texts(css(".sheet figcaption b")) == ["560"]
  tab.type("Your price", "540")
  expect tab.is_visible("You can already have 540, which is at least as good for you.")
}

test "the cover lists all eight offers, and the eighth can only be taken or left" {
  tab = open_friends()
  for i, price in [900, 100, 800, 200, 700, 300, 600, 400] {
    offer_as(tab, if i % 2 == 0 { "Ana" } else { "Ben" }, price)
  }

  expect tab.texts(css(".cover li b")) == ["900", "100", "800", "200", "700", "300", "600", "400"]
  tab.click("I'm Ana")
  expect tab.texts(css(".sheet figcaption b")) == ["745"]
  expect tab.texts(css(".haggle strong, .leave")) == ["Accept 400", "Walk away"]
  tab.click(css("#accept"))
  expect tab.texts(css(".score")) == ["Ana −110", "Ben +130"]
  expect tab.texts(css(".bonus b")) == ["20"]
}

test "each tab has its own cover, which comes back when another moves the game on" {
  first = open_friends()
  first.click("I'm Ana")
  second = open_tab("/")
  expect is_covered_for(second, "Ana") and first.is_visible("Your cards add up to 220")
  offer_as(second, "Ana", 600)
  expect is_covered_for(first, "Ben") and is_covered_for(second, "Ben")

  second.click("I'm Ben")
  expect is_covered_for(first, "Ben")
  make_offer(second, 430)
  expect is_covered_for(first, "Ana") and is_covered_for(second, "Ana")

  first.click("I'm Ana")
  first.reload()
  expect is_covered_for(first, "Ana")
}

// The keys for haggling leave the cover as it is, and the way on is one Tab away.
fn expect_cover_to_stay(tab: BrowserTab, name: Str) {
  expect tab.is_focused(role(:heading, "Pass to {name}"))
  cover = tab.screen()
  for key in ["enter", "enter", "space"] { tab.press(key) }
  expect tab.screen() == cover and is_covered_for(tab, name)
  tab.press("tab")
  expect tab.is_focused("I'm {name}")
}

test "more presses of Enter or the space bar open no hand, and then make no move" {
  tab = open_friends()
  expect_cover_to_stay(tab, "Ana")
  tab.press("enter")
  match each("price", "enter", "space") {
    "price" => { make_offer(tab, 600) }
    key => tab.press_in(css("#offer"), key)
  }

  expect_cover_to_stay(tab, "Ben")
  expect tab.texts(css(".cover li")) == ["Ana asked 600 in silence"]
  saved = saved_text(tab)
  for key in ["enter", "enter", "space", "space"] { tab.press(key) }
  expect tab.is_visible("Your cards add up to 300") and saved_text(tab) == saved
  tab.reload()
  expect_cover_to_stay(tab, "Ben")
}

test "a held Enter stops at the cover, whether it made an offer or dealt the next rug" {
  tab = open_friends()
  tab.click("I'm Ana")
  control = each("Your price", "Next rug")
  if control == "Next rug" { tab.click("Walk away") }
  tab.focus(control)
  tab.key_down("enter")
  for _ in 0..4 {
    wait(400ms)
    tab.key_repeat("enter")
  }

  tab.key_up("enter")
  expect_cover_to_stay(tab, "Ben")
}

test "if the cover comes behind a dialog, its heading gets the focus once that has closed" {
  (opener, closer) = each(("How to play", "Got it"), ("New game", "Keep playing"))
  tab = open_friends()
  tab.click("I'm Ana")
  tab.click(opener)
  offer_as(open_tab("/"), "Ana", 600)
  tab.press_in(closer, "enter")
  expect_cover_to_stay(tab, "Ben")
}

test "a double click on an offer stops at the cover, even with its button under the pointer" {
  set_time_limit(120s)
  (width, height, is_on_button) = each((1280, 800, false), (390, 844, false), (390, 250, true))
  tab = open_friends()
  tab.resize(width, height)
  tab.click("I'm Ana")
  wait(1s)
  tab.scroll_by(css(".stall"), 0.0, 2000.0)
  wait(1s)
  offer = tab.bounding_box(css("#offer"))
  pointer = BoundingBox {
    x: offer.x + offer.width / 2.0,
    y: offer.y + offer.height / 2.0,
    width: 1.0,
    height: 1.0,
  }

  tab.double_click(css("#offer"))
  expect tab.bounding_box("I'm Ben").overlaps(pointer) == is_on_button
  expect_cover_to_stay(tab, "Ben")

  wait(1s)
  saved = saved_text(tab)
  tab.double_click("I'm Ben")
  tab.press("enter")
  expect tab.is_visible("Bid 400 in silence") and saved_text(tab) == saved
}

test "nothing that's pressed in a tab that has slept moves for a friend or opens a hand" {
  set_time_limit(120s)
  tab = open_friends()
  before = saved_text(tab)
  offer_as(tab, "Ana", 600)
  after = saved_text(tab)
  control = each("I'm Ana", "Your price", css("#offer"), "Walk away")

  tab.store(:local, storage_key, before)
  if control != "I'm Ana" { tab.click("I'm Ana") }
  save_unheard(tab, after)
  tab.press_in(control, "enter")
  expect saved_text(tab) == after
  expect_cover_to_stay(tab, "Ben")
}

test "an open turn is covered when another tab gives the same cards to someone else" {
  tab = open_friends()
  tab.click("I'm Ana")
  open_friends("Ben", "Ana").click("Give up")
  expect is_covered_for(tab, "Ben")
  open_friends("Ana", "Ben").click("Give up")
  expect is_covered_for(tab, "Ana")
}

test "a tab that slept through a move is covered as it wakes" {
  tab = open_friends()
  before = saved_text(tab)
  offer_as(tab, "Ana", 600)
  after = saved_text(tab)

  tab.store(:local, storage_key, before)
  tab.click("I'm Ana")
  tab.hide()
  tab.show()
  expect tab.is_visible("Your cards add up to 220")
  tab.hide()
  save_unheard(tab, after)
  tab.show()
  expect is_covered_for(tab, "Ben")
}
