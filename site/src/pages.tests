// What the page's tests share: saved games whose cards are known, the moves that play on from them,
// and ways to read the page back.
import json
import test_tabs { BrowserTab, css, open_blank_tab, open_tab, wait }
import ./rules/cards { Side }
import ./rules/deal { Move }
import ./rules/friends { Friends }
import ./rules/round { Round }
import ./rules/samples { eight_rounds, fine_dye, offer, round_after }
import ./rules/saved { Saved }

pub const storage_key = "show-me-the-flaw"

// The text of a save in market 0. If there are friends, they play these rounds in place of a rival.
pub fn saved_game(earlier: List<Round>, current: Round, friends: Friends? = none) -> Text {
  if friends is none {
    return json.fill(`{"game": {"market": 0, "earlier": ?, "current": ?}}`, earlier, current)
  }

  json.fill(
    `{"game": {"market": 0, "earlier": ?, "current": ?, "friends": ?}}`,
    earlier.map(round => Round { ..round, temper: none }),
    Round { ..current, temper: none },
    friends,
  )
}

// A game at the first deal in which the player has this side. They first buy in the second deal, so
// a buyer has walked away from one already.
pub fn saved_deal(round: Round, friends: Friends? = none) -> Text {
  sale = round_after(:seller, [:walk_away])
  saved_game(if round.player == :seller { [] } else { [sale] }, round, friends: friends)
}

// The sample game, after these moves in its eighth deal.
pub fn saved_eighth_deal(moves: [Move], friends: Friends? = none) -> Text {
  saved_game(eight_rounds()[..7], round_after(:buyer, moves), friends: friends)
}

// The sample game once it's over, before its ledger has been opened.
pub fn unread_game() -> Text { saved_eighth_deal([offer(760, shown: fine_dye), :accept]) }

pub fn with_ledger_open(saved: Str) -> Text {
  expect saved.contains(`{"game":`)
  saved.replace(`{"game":`, `{"is_ledger_open":true,"game":`)
}

// Opens the page in a browser that holds this save, or none.
pub fn open_saved(text: Text?, at: Str = "/") -> BrowserTab {
  tab = open_blank_tab()
  tab.store(:local, storage_key, text)
  tab.visit(at)
  tab
}

// The sample deal, against Soraya, after these moves.
pub fn open_deal(player: Side, moves: [Move] = []) -> BrowserTab {
  open_saved(saved_deal(round_after(player, moves)))
}

// Plays market 2 against a rival, walking away from every deal before this one.
pub fn open_market_two(deal_number: Int, against: Str = "Soraya") -> BrowserTab {
  tab = open_tab("/?market=2")
  tab.click(css(".rival", showing: against))
  for _ in 1..deal_number {
    tab.click("Walk away")
    tab.click("Next rug")
    wait(2s)
  }

  tab
}

pub fn give_names(tab: BrowserTab, first: Str, second: Str) {
  tab.click("Play a friend")
  tab.type(css("#first-name"), first)
  tab.type(css("#second-name"), second)
  tab.press("enter")
}

// Two friends in market 2, at the first cover.
pub fn open_friends(first: Str = "Ana", second: Str = "Ben") -> BrowserTab {
  tab = open_tab("/?market=2")
  give_names(tab, first, second)
  tab
}

// Offers a price, and shows the card that has these words on it, if any are given.
pub fn make_offer(tab: BrowserTab, price: Int, showing: Str? = none) {
  if showing is some(words) { tab.click(css(".hand.player button", showing: words)) }
  tab.type("Your price", "{price}")
  tab.press("enter")
}

// Opens this friend's turn, and makes an offer in it.
pub fn offer_as(tab: BrowserTab, name: Str, price: Int, showing: Str? = none) {
  tab.click("I'm {name}")
  make_offer(tab, price, showing: showing)
}

// Plays the first deal to a sale for 540, in which each friend shows a card.
pub fn sell_first_rug(tab: BrowserTab, first: Str = "Ana", second: Str = "Ben") {
  offer_as(tab, first, 600)
  offer_as(tab, second, 430, showing: "Matted wool")
  offer_as(tab, first, 540, showing: "Braided ends")
  tab.click("I'm {second}")
  tab.click(css("#accept"))
}

pub fn saved_text(tab: BrowserTab) -> Text? { tab.stored(:local, storage_key) }

pub fn saved_in(tab: BrowserTab) -> Saved {
  json.decode<Saved>(saved_text(tab) else panic("nothing has been saved"))
}

// Saves this as another tab would while this one slept, so that it hears nothing.
pub fn save_unheard(tab: BrowserTab, text: Text?) {
  tab.store(:local, storage_key, text, is_heard: false)
}

// The rows of the ledger's table, with a bar between one cell and the next.
pub fn table_lines(tab: BrowserTab) -> List<Text> {
  tab.texts(css(".lines tbody td")).chunks(9).map(row => row.join(" | "))
}

// Whether any word that's shown or read out is "you" or begins with it.
pub fn says_you(tab: BrowserTab) -> Bool {
  tab.screen().lower_ascii().contains("you")
    or tab.count(css(`[aria-label*="You"], [aria-label*="you"]`)) > 0
}

pub fn is_in_window(tab: BrowserTab, target: Str, height: Int) -> Bool {
  box = tab.bounding_box(target)
  box.y > -1.0 and box.y + box.height < F64(height) + 1.0
}

// Finds every control that's enabled, so that a test also tries those that are added later.
pub fn controls_in(tab: BrowserTab, selector: Str = "body") -> List<Text> {
  control = `:is(a, button, input):not(:disabled, [aria-disabled="true"])`
  if tab.count(css(selector + control)) > 0 { return [css(selector)] }
  if tab.count(css("{selector} {control}")) == 0 { return [] }

  var found = List<Text>()
  for child in 1..=tab.count(css("{selector} > *")) {
    found.append(controls_in(tab, "{selector} > :nth-child({child})"))
  }

  found
}
