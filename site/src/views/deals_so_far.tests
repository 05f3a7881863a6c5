import test_tabs { BrowserTab, css, open_tab, role, wait }
import ../pages {
  controls_in, make_offer, offer_as, open_deal, open_friends, open_market_two, open_saved,
  save_unheard, saved_game, saved_text, says_you, sell_first_rug, table_lines, unread_game,
}
import ../rules/samples { eight_rounds, offer }

with test_tabs

const opener = role(:button, "Deals so far")

fn is_open(tab: BrowserTab) -> Bool { tab.is_visible(role(:dialog, "Deals so far")) }

fn order(tab: BrowserTab) -> Text { tab.texts(css(".lines tbody td:first-child")).join(" ") }

fn sentence(tab: BrowserTab) -> Text { tab.texts(css(".totals")).join("") }

// Ana and Ben's game in market 2, at the account of one of its first three deals.
fn open_account(deal_number: Int) -> BrowserTab {
  tab = open_friends()
  sell_first_rug(tab)
  if deal_number >= 2 {
    tab.click("Next rug")
    offer_as(tab, "Ben", 560, showing: "Fringe")
    tab.click("I'm Ana")
    tab.click("Walk away")
  }

  if deal_number >= 3 {
    tab.click("Next rug")
    offer_as(tab, "Ana", 560, showing: "Origin")
    tab.click("I'm Ben")
    tab.click(css("#accept"))
  }

  tab
}

test "the first screen has no button, even over a saved game" {
  expect not open_tab("/").is_visible(opener)
  expect open_friends().is_visible(opener)
  expect not open_tab("/?market=3").is_visible(opener)
}

test "a sale has its line, in the ledger's columns, and “Close” leaves the account" {
  tab = open_account(1)
  account = tab.screen()
  tab.click(opener)
  expect tab.texts(css(".deals th")).join(" | ")
    == "Deal | Rug | Worth | Price | Ana hid | Ben hid | Ana's gain | Ben's gain | Bonus"
  expect table_lines(tab)
    == ["1 | Ana selling the Copper Kazak | 520 | 540 | 2 | 2 | +80 | +40 | 120"]
  expect sentence(tab) == "Ana's +80 and Ben's +40 make up the 120 of bonus that they saved."
  expect is_open(tab) and not says_you(tab)
  tab.click("Close")
  expect tab.screen() == account
}

test "a deal that fell through adds nothing, and Escape closes the dialog" {
  tab = open_account(2)
  tab.click(opener)
  expect table_lines(tab)[1..]
    == ["2 | Ben selling the Crimson Shiraz | 440 | no sale | 3 | 2 | 0 | 0 | 0"]
  expect sentence(tab) == "Ana's +80 and Ben's +40 make up the 120 of bonus that they saved."
  tab.press("escape")
  expect not is_open(tab) and tab.is_visible("Deal 2 of 8")
}

test "the lines sort, open again in the order of the deals, and go with a reload" {
  tab = open_account(3)
  account = tab.screen()
  tab.click(opener)
  expect table_lines(tab)[2..]
    == ["3 | Ana selling the Jade Heriz | 480 | 560 | 2 | 3 | +160 | 0 | 160"]
  expect sentence(tab) == "Ana's +240 and Ben's +40 make up the 280 of bonus that they saved."
  tab.click("Worth")
  expect order(tab) == "2 3 1"
  tab.click("Close")
  tab.click(opener)
  expect order(tab) == "1 2 3"
  tab.reload()
  expect not is_open(tab) and tab.screen() == account
}

test "at a width of 320, every figure is inside the dialog, and the cards still sort" {
  set_time_limit(120s)
  tab = open_account(3)
  tab.resize(320, 568)
  tab.click(opener)
  wait(1s)
  frame = tab.bounding_box(css(".deals"))
  expect frame.x >= 0.0 and frame.x + frame.width <= 320.0
  expect not tab.overflows_horizontally(css("html"))
  for row in 1..=3 {
    for column in 1..=9 {
      cell = css(".lines tbody tr:nth-child({row}) td:nth-child({column})")
      box = tab.bounding_box(cell)
      expect tab.is_visible(cell) and not tab.overflows_horizontally(cell)
      expect box.x >= frame.x and box.x + box.width <= frame.x + frame.width
    }
  }

  tab.type(css(".deals select"), "Worth, ascending")
  expect order(tab) == "2 3 1"
}

test "the last account has the ledger's eight lines, and looking doesn't open the ledger" {
  tab = open_account(3)
  for seller in ["Ben", "Ana", "Ben", "Ana", "Ben"] {
    tab.click("Next rug")
    tab.click("I'm {seller}")
    tab.click("Walk away")
  }

  tab.click(opener)
  expect tab.texts(css(".lines td:nth-child(3)")).join(" ") == "520 440 480 400 560 520 840 400"
  seen = table_lines(tab)
  tab.click("Close")
  tab.click("New game")
  expect tab.is_visible("Leave without opening the ledger?")
  tab.click("Stay")
  tab.click("Open the ledger")
  expect tab.is_visible("Ana beat Ben by 200") and table_lines(tab) == seen
  expect not tab.is_visible(opener)
  tab.click("Worth")
  expect order(tab) == "4 8 2 3 1 6 5 7"
}

test "against a rival, the dialog speaks to the player" {
  tab = open_market_two(1)
  make_offer(tab, 700)
  wait(2s)
  tab.click(css("#accept"))
  tab.click(opener)
  expect tab.texts(css(".deals th"))[4..8]
    == ["You hid", "Soraya hid", "Your gain", "Soraya's gain"]
  expect table_lines(tab) == ["1 | Selling the Copper Kazak | 520 | 455 | 3 | 2 | +5 | +135 | 140"]
  expect sentence(tab) == "Your +5 and Soraya's +135 make up the 140 of bonus that you saved."
}

test "an open deal has a line with no worth, which is the same on the cover and in either turn" {
  tab = open_account(1)
  tab.click("Next rug")
  offer_as(tab, "Ben", 560, showing: "Fringe")
  name = each("Ana", "Ben")
  if name == "Ben" { offer_as(tab, "Ana", 300) }
  if each(false, true) { tab.click("I'm {name}") }
  tab.click(opener)
  expect table_lines(tab) == [
    "1 | Ana selling the Copper Kazak | 520 | 540 | 2 | 2 | +80 | +40 | 120",
    "2 | Ben selling the Crimson Shiraz | hidden | not yet | 3 | 2 | — | — | —",
  ]
  expect sentence(tab) == "Ana's +80 and Ben's +40 make up the 120 of bonus that they saved."
  expect tab.texts(css(".score")) == ["Ana +80", "Ben +40"]
}

test "an open deal sorts last either way, though its rug is worth the least" {
  tab = open_account(3)
  tab.click("Next rug")
  tab.click(opener)
  for (heading, rising, falling) in [
    ("Worth", "2 3 1 4", "1 3 2 4"),
    ("Price", "1 3 2 4", "3 1 2 4"),
    ("Ana's gain", "2 1 3 4", "3 1 2 4"),
    ("Ben's gain", "2 3 1 4", "1 2 3 4"),
    ("Bonus", "2 1 3 4", "3 1 2 4"),
  ] {
    tab.click(heading)
    expect order(tab) == rising
    tab.click(heading)
    expect order(tab) == falling
  }
}

test "no control in the dialog changes the game, the card that's picked or the price" {
  is_friendly = each(false, true)
  tab = if is_friendly { open_friends() } else { open_market_two(1) }
  if is_friendly { tab.click("I'm Ana") }
  tab.click("Show Braided ends, worth 140")
  tab.type("Your price", "615")
  (turn, saved) = (tab.screen(), saved_text(tab))
  tab.click(opener)
  headings = controls_in(tab, ".deals thead")
  expect headings.size == 9
  for heading in headings { tab.press_in(heading, "enter") }
  tab.press_in("Close", each("enter", "escape"))
  expect tab.screen() == turn and saved_text(tab) == saved
  expect tab.is_visible("Ask 615 and show Fringe") and tab.is_focused(opener)
}

test "when the rival ends the deal, its line fills in, and closing brings its account" {
  tab = open_deal(:seller, [offer(300)])
  tab.click(opener)
  expect table_lines(tab) == ["1 | Selling the Jade Kazak | hidden | not yet | 3 | 3 | — | — | —"]
  expect sentence(tab) == "Your 0 and Soraya's 0 make up the 0 of bonus that you saved."
  wait(2s)
  expect table_lines(tab) == ["1 | Selling the Jade Kazak | 640 | 300 | 3 | 3 | −260 | +420 | 160"]
  expect sentence(tab) == "Your −260 and Soraya's +420 make up the 160 of bonus that you saved."
  expect tab.texts(css(".score")) == ["You −260", "Soraya +420"]
  tab.press_in("Close", each("enter", "escape"))
  expect tab.is_focused(css("#outcome"))
}

test "it keeps up with another tab, stays sorted, and closes onto the cover" {
  tab = open_account(1)
  tab.click("Next rug")
  tab.click("I'm Ben")
  tab.click(opener)
  tab.click("Worth")
  other = open_tab("/")
  offer_as(other, "Ben", 560, showing: "Fringe")
  expect table_lines(tab)[1].ends_with("hidden | not yet | 3 | 2 | — | — | —")
  other.click("I'm Ana")
  other.click(css("#accept"))
  other.click("Next rug")
  expect order(tab) == "2 1 3" and tab.texts(css(".score")) == ["Ana +40", "Ben +240"]
  expect sentence(tab) == "Ana's +40 and Ben's +240 make up the 280 of bonus that they saved."
  tab.click("Close")
  expect tab.is_focused(role(:heading, "Pass to Ana"))
}

test "it catches up as a tab that has slept wakes" {
  tab = open_deal(:seller)
  tab.click(opener)
  tab.hide()
  save_unheard(tab, saved_game(eight_rounds()[..1], eight_rounds()[1]))
  tab.show()
  expect order(tab) == "1 2"
}

test "it goes when another tab gives up, and doesn't come back with the next game" {
  tab = open_market_two(1)
  tab.click(opener)
  other = open_tab("/")
  other.click("New game")
  expect is_open(tab)
  other.click("Give up")
  expect not is_open(tab) and tab.is_visible("Choose a rival for eight deals")
  _ = open_market_two(1)
  expect not is_open(tab) and tab.is_visible("Deal 1 of 8")
}

test "it goes when a link replaces the game, even with the same friends in the same market" {
  tab = open_friends()
  tab.click(opener)
  offer_as(open_tab("/"), "Ana", 600)
  expect is_open(tab)
  other = open_friends()
  other.click("Give up")
  expect not is_open(tab) and tab.is_focused(role(:heading, "Pass to Ana"))
  offer_as(other, "Ana", 600)
  expect not is_open(tab)
}

test "it goes when another tab opens the ledger, whose heading takes the focus" {
  tab = open_saved(unread_game())
  tab.click(opener)
  open_tab("/").click("Open the ledger")
  expect not is_open(tab) and tab.is_focused(role(:heading, "Soraya beat you by 810"))
}
