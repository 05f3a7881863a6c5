// Opens the page in the middle of a game whose cards are known.
import json
import test_tabs { BrowserTab, css, open_tab, wait }
import ./rules/cards { Side }
import ./rules/deal { Move }
import ./rules/round { Round }
import ./rules/samples { round_after }

pub const storage_key = "show-me-the-flaw"

pub fn saved_game(earlier: List<Round>, current: Round) -> Text {
  json.fill(`{"game": {"market": 0, "earlier": ?, "current": ?}}`, earlier, current)
}

pub fn open_saved(text: Str) -> BrowserTab {
  tab = open_tab("/")
  tab.store(:local, storage_key, text)
  tab.reload()
  tab
}

// The sample deal, against Soraya, after these moves. The player first buys in the second deal, so
// a buyer has walked away from one already.
pub fn open_deal(player: Side, moves: [Move] = []) -> BrowserTab {
  earlier: List<Round> = if player == :seller { [] } else { [round_after(:seller, [:walk_away])] }
  open_saved(saved_game(earlier, round_after(player, moves)))
}

// Plays market 2 against Soraya, walking away from every deal before this one.
pub fn open_market_two(deal_number: Int) -> BrowserTab {
  tab = open_tab("/?market=2")
  tab.click(css("#soraya"))
  for _ in 1..deal_number {
    tab.click("Walk away")
    tab.click("Next rug")
    wait(2s)
  }

  tab
}

pub fn give_names(tab: BrowserTab, first: Str, second: Str) {
  tab.click("Play a friend")
  tab.type(css("#first-name"), first)
  tab.type(css("#second-name"), second)
  tab.press("enter")
}

// Two friends in market 2, at the first cover.
pub fn open_friends(first: Str = "Ana", second: Str = "Ben") -> BrowserTab {
  tab = open_tab("/?market=2")
  give_names(tab, first, second)
  tab
}

// Opens this player's turn, and offers a price, showing the card with this title if one is given.
pub fn offer_as(tab: BrowserTab, name: Str, price: Int, showing: Str? = none) {
  tab.click("I'm {name}")
  if showing is some(title) { tab.click(css(".yours button", showing: title)) }
  tab.type("Your price", "{price}")
  tab.press("enter")
}

// Plays the first deal to a sale for 540, in which each friend shows a card.
pub fn sell_first_rug(tab: BrowserTab, first: Str = "Ana", second: Str = "Ben") {
  offer_as(tab, first, 600)
  offer_as(tab, second, 430, showing: "Matted wool")
  offer_as(tab, first, 540, showing: "Braided ends")
  tab.click("I'm {second}")
  tab.click(css("#accept"))
}

// Whether any word that's shown or read out is "you" or begins with it.
pub fn says_you(tab: BrowserTab) -> Bool {
  tab.screen().lower_ascii().contains("you")
    or tab.count(css(`[aria-label*="You"], [aria-label*="you"]`)) > 0
}

pub fn is_in_window(tab: BrowserTab, target: Str, height: Int) -> Bool {
  box = tab.bounding_box(target)
  box.y > -1.0 and box.y + box.height < F64(height) + 1.0
}

// Finds every control that's enabled, so that a test also tries those that are added later.
pub fn controls_in(tab: BrowserTab, selector: Str = "body") -> List<Text> {
  control = `:is(a, button, input):not(:disabled, [aria-disabled="true"])`
  if tab.count(css(selector + control)) > 0 { return [css(selector)] }
  if tab.count(css("{selector} {control}")) == 0 { return [] }

  var found = List<Text>()
  for child in 1..=tab.count(css("{selector} > *")) {
    found.append(controls_in(tab, "{selector} > :nth-child({child})"))
  }

  found
}
