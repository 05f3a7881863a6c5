import json
import test_tabs { BrowserTab, css, open_tab, wait }
import ./pages {
  controls_in, open_deal, open_market_two, open_saved, save_unheard, saved_eighth_deal, saved_game,
  saved_in, unread_game, with_ledger_open,
}
import ./rules/samples { offer, round_after, sample_rounds }

with test_tabs

fn controls_at(address: Str, text: Text?) -> List<Text> {
  tab = open_saved(text, at: address)
  controls = controls_in(tab)
  tab.close()
  expect controls.size >= 3
  controls
}

test "no one press, on any screen, loses a game in progress" {
  set_time_limit(120s)
  address = each("/", "/?market=0", "/?market=4242")
  moves = [offer(700), :walk_away][..each(0..=2)]
  text = saved_game(sample_rounds(), round_after(:buyer, moves))
  for control in controls_at(address, text) {
    tab = open_saved(text, at: address)
    tab.press_in(control, "enter")
    expect saved_in(tab).game is some(game) and game.earlier.starts_with(sample_rounds())
    tab.close()
  }
}

// A game in its fourth deal, as another tab has saved it.
fn newer_game() -> Text {
  saved_game(sample_rounds(), round_after(:buyer, [offer(700)]))
}

fn finished_game() -> Text { with_ledger_open(unread_game()) }

test "“Play again” in a tab that has slept doesn't erase a newer game" {
  tab = open_saved(finished_game())
  save_unheard(tab, newer_game())
  tab.click("Play again")
  expect tab.is_visible("Deal 4 of 8")
}

test "a question that was left open doesn't give up a game that was started since" {
  (tab, other) = (open_saved(newer_game()), open_tab("/"))
  tab.click("New game")
  other.click("New game")
  other.click("Give up")
  other.click(css("#ilyas"))
  tab.click("Give up")
  expect other.texts(css(".count, .who h2")) == ["Deal 1 of 8", "Ilyas"]
}

test "a game is given up even if the rival answers while the question is open" {
  tab = open_saved(saved_game([], round_after(:seller, [offer(900)])))
  tab.click("New game")
  wait(2s)
  expect saved_in(tab).game?.current.deal.offer_count() == 2
  tab.click("Give up")
  expect tab.is_visible("Choose a rival for eight deals")
}

test "a game is given up even if that answer ends the eighth deal" {
  tab = open_saved(saved_eighth_deal([offer(900), offer(890)]))
  tab.click("New game")
  wait(2s)
  expect saved_in(tab).game is some(game) and game.is_over()
  tab.click("Give up")
  expect tab.is_visible("Choose a rival for eight deals")
}

test "nothing that's pressed or agreed to in a tab changes a game that it hasn't seen" {
  set_time_limit(120s)
  address = each("/", "/?market=4242")
  screens: List<Text?> = [
    none,
    saved_game([], round_after(:seller, [offer(900), offer(500)])),
    saved_game([], round_after(:seller, [:walk_away])),
    unread_game(),
    finished_game(),
  ]
  seen = screens[each(0..5)]
  for control in controls_at(address, seen) {
    tab = open_saved(seen, at: address)
    save_unheard(tab, newer_game())
    tab.press_in(control, "enter")
    for yes in ["Give up", "Leave"] {
      if tab.is_visible(yes) { tab.click(yes) }
    }

    expect saved_in(tab).game == json.decode<Saved>(newer_game()).game
    tab.close()
  }
}

test "a game can be started over a save that can't be read, or where there's no room to save" {
  tab = open_saved(newer_game().first_bytes(100))
  tab.click(css("#soraya"))
  expect saved_in(tab).game?.rival() == :soraya

  tab.set_storage_full(true)
  tab.click("Walk away")
  tab.click("New game")
  tab.click("Give up")
  tab.click(css("#ilyas"))
  expect tab.texts(css(".count, .who h2")) == ["Deal 1 of 8", "Ilyas"]
}

const ledger_question = "Leave without opening the ledger?"
const eighth_account = "Bought for 640. It was worth 400."

fn play_long_game() -> BrowserTab {
  tab = open_market_two(8)
  tab.click(css("#accept", showing: "Accept 640"))
  expect tab.is_visible(eighth_account)
  tab
}

test "“New game” asks until the ledger has been opened, and not afterward" {
  tab = play_long_game()
  tab.click("New game")
  expect tab.is_visible(ledger_question) and tab.is_focused("Stay")
  tab.click("Stay")
  tab.click("Open the ledger")
  expect tab.is_visible("Soraya beat you by 480")
  tab.click("New game")
  expect tab.is_visible("Choose a rival for eight deals") and not tab.is_visible(ledger_question)
}

test "an invitation asks before it drops an unopened ledger, even after a reload" {
  tab = play_long_game()
  tab.reload()
  tab.visit("/?market=5")
  tab.click(css("#tobias"))
  expect tab.is_visible(ledger_question) and tab.is_focused("Stay")
  tab.press("escape")
  tab.click("Or go back to your own game.")
  expect tab.is_visible(eighth_account)

  tab.visit("/?market=5")
  tab.click(css("#tobias"))
  tab.click("Leave")
  expect tab.texts(css(".count, .who h2")) == ["Deal 1 of 8", "Tobias"]
  expect saved_in(tab).game == Game(5, :tobias)
}

test "“Leave” keeps a game that another tab has started since the question was asked" {
  (tab, other) = (play_long_game(), open_tab("/"))
  tab.click("New game")
  expect tab.is_visible(ledger_question)
  other.click("Open the ledger")
  other.click("Play again")
  other.click(css("#ilyas"))
  tab.click("Leave")
  for shown in [tab, other] {
    expect shown.texts(css(".count, .who h2")) == ["Deal 1 of 8", "Ilyas"]
  }
}

test "“Leave” still leaves if another tab has only opened the ledger" {
  (tab, other) = (play_long_game(), open_tab("/"))
  tab.click("New game")
  expect tab.is_visible(ledger_question)
  other.click("Open the ledger")
  tab.click("Leave")
  expect tab.is_visible("Choose a rival for eight deals") and saved_in(tab).game is none
}

test "no one press loses an unopened ledger or marks it as read, whatever the tab last saw" {
  set_time_limit(120s)
  address = each("/", "/?market=4242")
  screens: List<Text?> = [
    unread_game(),
    none,
    saved_eighth_deal([offer(760)]),
    // Another game's eighth account, and the ledger of an earlier game that went the same way.
    saved_eighth_deal([:walk_away]),
    finished_game(),
  ]
  seen = screens[each(0..5)]
  for control in controls_at(address, seen) {
    tab = open_saved(seen, at: address)
    is_asked_for = seen == unread_game() and tab.texts(control) == ["Open the ledger"]
    save_unheard(tab, unread_game())
    tab.press_in(control, "enter")
    expected = if is_asked_for { finished_game() } else { unread_game() }
    expect saved_in(tab) == json.decode<Saved>(expected)
    tab.close()
  }
}

test "a move in a tab that hasn't heard the latest offer doesn't accept a price unseen" {
  moves = [offer(900), offer(600)]
  tab = open_deal(:seller, moves)
  newer = saved_game([], round_after(:seller, moves + [offer(800), offer(500)]))
  save_unheard(tab, newer)
  expect tab.is_visible("Accept 600")
  tab.click(css("#accept"))
  tab.reload()
  expect tab.is_visible("Accept 500")
}

test "giving up asks first, and the rival doesn't answer a game that has gone" {
  tab = open_deal(:buyer)
  tab.click("New game")
  tab.click("Keep playing")
  expect tab.is_visible("Deal 2 of 8")
  tab.click("New game")
  tab.click("Give up")
  wait(2s)
  expect tab.is_visible("Choose a rival for eight deals")
}

test "giving up asks between deals too, but not once the ledger is open" {
  tab = open_deal(:seller, [:walk_away])
  tab.click("New game")
  tab.click("Keep playing")
  expect tab.is_visible("Deal 1 of 8")

  finished = open_saved(unread_game())
  finished.click("Open the ledger")
  finished.click("New game")
  expect finished.is_visible("Choose a rival for eight deals")
}

test "the game goes on when the browser can't save it" {
  tab = open_deal(:seller)
  tab.set_storage_full(true)
  tab.type("Your price", "900")
  tab.click(css("#offer"))
  wait(2s)
  tab.click(css("#accept"))
  expect tab.is_visible("Sold for 540. It was worth 640.")
}
