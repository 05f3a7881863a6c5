// Which saves the page loads, and which it refuses.
import test_tabs { css, open_tab }
import ./pages {
  offer_as, open_friends, open_saved, saved_eighth_deal, saved_game, saved_text, with_ledger_open,
}
import ./rules/rival { Temper }
import ./rules/round { Round }
import ./rules/samples { fine_dye, first_release, offer, round_after, soraya }

with test_tabs

fn is_loaded(saved: Str) -> Bool {
  not open_saved(saved).is_visible("Choose a rival for eight deals")
}

fn forge(saved: Str, part: Str, forgery: Str) -> Text {
  expect saved.contains(part)
  saved.replace(part, forgery)
}

test "a game is still there after a reload" {
  tab = open_tab("/")
  tab.click(css("#soraya"))
  cards = tab.texts(css(".hand.player .title"))
  tab.reload()
  expect cards.size == 3 and tab.texts(css(".hand.player .title")) == cards
}

test "a game that the first release saved is still loaded" {
  tab = open_saved(first_release.utf8_lossy())
  expect tab.is_visible("Soraya beat you by 640")
  expect tab.texts(css(".score")) == ["You −10", "Soraya +630"]
}

const friends_save: Text = `{"game":{"market":2,"earlier":[],"current":{"deal":{`
  + `"seller":{"hand":[{"aspect":"dye","grade":"ruined"},{"aspect":"fringe","grade":"fine"},`
  + `{"aspect":"origin","grade":"poor"}],"offers":[{"price":600}]},`
  + `"buyer":{"hand":[{"aspect":"wool","grade":"ruined"},{"aspect":"knots","grade":"fine"},`
  + `{"aspect":"pile","grade":"fine"}],`
  + `"offers":[{"price":430,"shown":{"aspect":"wool","grade":"ruined"}}]},`
  + `"stage":"haggling"},"player":"seller"},`
  + `"friends":{"first":"Ana","second":"Ben"}},"is_ledger_open":false}`

test "two friends' game is saved as this exact text, which opens at the next cover" {
  tab = open_friends()
  offer_as(tab, "Ana", 600)
  offer_as(tab, "Ben", 430, showing: "Wool")
  expect saved_text(tab) == friends_save
  tab.close()

  reopened = open_saved(friends_save)
  expect reopened.is_visible("Pass to Ana")
  expect reopened.texts(css(".cover li"))
    == ["Ana asked 600 in silence", "Ben bid 430 and showed Matted wool (20)"]
}

test "a saved game in which a card was forged isn't loaded" {
  honest = saved_game([], round_after(:seller, [offer(700, shown: fine_dye)]))
  expect open_saved(honest).is_visible("Deal 1 of 8")
  forged = honest.replace(
    `"shown":{"aspect":"dye","grade":"fine"}`,
    `"shown":{"aspect":"dye","grade":"superb"}`,
  )
  expect open_saved(forged).is_visible("Choose a rival for eight deals")
}

test "a saved game in which one card is shown more than once isn't loaded" {
  moves = [offer(700, shown: fine_dye), offer(500), offer(690), offer(510), offer(680)]
  honest = saved_game([], round_after(:seller, moves))
  expect is_loaded(honest)

  shown = `"shown":{"aspect":"dye","grade":"fine"}`
  twice = forge(honest, `"price":680`, `"price":680,` + shown)
  expect not is_loaded(twice)
  expect not is_loaded(forge(twice, `"price":690`, `"price":690,` + shown))
}

test "a saved game whose rug has two cards for one aspect isn't loaded" {
  honest = saved_game([], round_after(:seller, []))
  expect is_loaded(honest)
  expect not is_loaded(forge(honest, `"wool"`, `"dye"`))
  expect not is_loaded(forge(honest, `"knots"`, `"dye"`))
}

test "a saved game in which the roles don't alternate, or the rival changes, isn't loaded" {
  (sale, purchase) = (round_after(:seller, [:walk_away]), round_after(:buyer, [:walk_away]))
  expect is_loaded(saved_game([sale], purchase))
  expect not is_loaded(saved_game([sale], sale))
  expect not is_loaded(saved_game([purchase], purchase))

  stranger = Round { ..purchase, temper: Temper { ..soraya, rival: :tobias } }
  expect not is_loaded(saved_game([sale], stranger))
}

test "a saved game whose ledger is open before the eighth deal has ended isn't loaded" {
  for honest in [
    saved_game([], round_after(:seller, [])),
    saved_game([], round_after(:seller, [:walk_away])),
    saved_eighth_deal([offer(700)]),
  ] {
    expect is_loaded(honest)
    expect not is_loaded(with_ledger_open(honest))
  }
}
