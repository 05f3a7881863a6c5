import json
import test_tabs { BrowserTab, css }
import ../pages {
  offer_as, open_friends, open_saved, save_unheard, saved_eighth_deal, saved_game, saved_in,
  saved_text, says_you, sell_first_rug, table_lines, unread_game,
}
import ../rules/saved { Saved }
import ../rules/samples { ana_and_ben, offer, round_after }

with test_tabs

const ilyas = Names.you_and("Ilyas")

fn open_ledger() -> BrowserTab {
  tab = open_saved(unread_game())
  tab.click("Open the ledger")
  tab
}

test "the ledger says who won, and who profited from saying less" {
  tab = open_ledger()
  expect tab.is_visible("Soraya beat you by 810")
  expect tab.is_visible("Your +45 and Soraya's +855 make up the 900 of bonus that you saved.")
  expect tab.is_visible("You kept more cards face down. Your silence paid better.")
  expect tab.texts(css(".question .player > *")) == ["You hid 21 of 24 cards, for", "+408"]
  expect tab.texts(css(".question .opponent > *")) == ["Soraya hid 18 of 24 cards, for", "+360"]
}

test "each deal has its line" {
  tab = open_ledger()
  expect tab.count(css("tbody tr")) == 8
  expect table_lines(tab)[..3] == [
    "1 | Selling the Jade Kazak | 640 | 625 | 2 | 2 | +55 | +85 | 140",
    "2 | Buying the Midnight Shiraz | 640 | 760 | 3 | 2 | −40 | +200 | 160",
    "3 | Selling the Indigo Heriz | 640 | no sale | 3 | 3 | 0 | 0 | 0",
  ]
}

test "the bars are as tall as what silence earned" {
  tab = open_ledger()
  expect tab.texts(css(".silences .player")) == ["+56", "+80", "+80", "+56", "+56", "+80"]
  expect tab.texts(css(".silences .opponent")) == ["+80", "+40", "+40", "+80", "+80", "+40"]
  expect tab.attribute(css(".silences li:first-child .player rect"), "height") == "77"
  expect tab.attribute(css(".silences li:first-child .opponent rect"), "height") == "110"
}

test "sharing copies a link to this market" {
  tab = open_ledger()
  tab.click("Share these rugs")
  link = tab.copied() else ""
  expect link.starts_with("http")
    and link.ends_with("/?market=0")
    and tab.is_visible("Link copied.")
}

test "the verdict allows for ties, and for silence that only cost" {
  costly = Tally { gain: 10, face_down: 9, from_silence: -30 }
  costlier = Tally { gain: 10, face_down: 12, from_silence: -50 }
  expect who_won(costly, costlier, ilyas).0 == "You and Ilyas are level"
  expect verdict(costly, costlier, ilyas)
    == "Ilyas kept more cards face down. Silence paid neither of you."
}

test "silence that cost the player hangs below the line, even in a game that they won" {
  // She guessed 228 for cards worth 260, and the player guessed 300 for cards worth 380.
  pair = [round_after(:seller, [offer(700), :accept]), round_after(:buyer, [:walk_away])]
  tab = open_saved(saved_game(List.filled_by(7, i => pair[i % 2]), pair[1]))
  tab.click("Open the ledger")
  expect tab.is_visible("You beat Soraya by 480")
  expect tab.attribute(css(".silences li:first-child > svg > path"), "d") == "M0 96H100"
  expect tab.attribute(css(".silences li:first-child .player rect"), "y") == "96"
  expect tab.attribute(css(".silences li:first-child .opponent rect"), "y") == "18"
}

test "the verdict names whoever's silence paid better, even if they hid fewer cards" {
  quiet = Tally { gain: 0, face_down: 12, from_silence: 10 }
  shrewd = Tally { gain: 0, face_down: 9, from_silence: 11 }
  expect verdict(quiet, shrewd, ilyas)
    == "You kept more cards face down. Ilyas's silence paid better."
  expect verdict(shrewd, quiet, ilyas)
    == "Ilyas kept more cards face down. Your silence paid better."
  expect verdict(quiet, quiet, ilyas)
    == "You each kept as many cards face down. Silence paid you both the same."
}

test "a price that was turned down isn't listed as a sale" {
  tab = open_saved(saved_eighth_deal([offer(700), :walk_away]))
  tab.click("Open the ledger")
  expect table_lines(tab)[7].ends_with(" | 640 | no sale | 3 | 3 | 0 | 0 | 0")
}

// Ana and Ben's game in market 2, at the account of its eighth deal.
fn play_friends_game() -> BrowserTab {
  tab = open_friends()
  sell_first_rug(tab)
  tab.click("Next rug")
  offer_as(tab, "Ben", 560, showing: "Fringe")
  for leaver in ["Ana", "Ana", "Ben", "Ana", "Ben", "Ana"] {
    tab.click("I'm {leaver}")
    tab.click("Walk away")
    tab.click("Next rug")
  }

  offer_as(tab, "Ben", 640)
  tab.click("I'm Ana")
  tab.click(css("#accept"))
  tab
}

test "two friends' ledger uses their names, and a rematch turns them round" {
  tab = play_friends_game()
  tab.click("New game")
  expect tab.is_visible("Leave without opening the ledger?")
  tab.click("Stay")
  tab.click("Open the ledger")
  expect tab.is_visible("Ben beat Ana by 440") and not says_you(tab)
  expect tab.is_visible("Ana's −80 and Ben's +360 make up the 280 of bonus that they saved.")
  expect tab.is_visible("Ana kept more cards face down. Ben's silence paid better.")
  expect tab.texts(css(".question .player > *")) == ["Ana hid 23 of 24 cards, for", "−80"]
  expect tab.texts(css(".question .opponent > *")) == ["Ben hid 22 of 24 cards, for", "+40"]
  expect tab.name_of(css(".silences li:first-child > svg:first-child"))
    == "Silence earned Ana 40, and Ben 80."
  expect tab.texts(css("thead th"))[4..8] == ["Ana hid", "Ben hid", "Ana's gain", "Ben's gain"]
  expect table_lines(tab)[..2] == [
    "1 | Ana selling the Copper Kazak | 520 | 540 | 2 | 2 | +80 | +40 | 120",
    "2 | Ben selling the Crimson Shiraz | 440 | no sale | 3 | 2 | 0 | 0 | 0",
  ]
  expect tab.texts(css(".row button")) == ["Share these rugs", "Play again", "Rematch"]

  tab.click("Rematch")
  expect tab.is_visible("Pass to Ben") and tab.has_text(css(".cover h2"), "Ben is selling")
  expect tab.texts(css(".count, .score")) == ["Deal 1 of 8", "Ben 0", "Ana 0"]
  expect saved_in(tab).game?.market != 2
}

test "“Rematch” in a tab that has slept doesn't replace a newer game, or an unread replay" {
  tab = play_friends_game()
  unread = saved_text(tab) else panic("the game is saved")
  tab.click("Open the ledger")
  newer = [unread, saved_game([], round_after(:seller, []))][each(0, 1)]
  save_unheard(tab, newer)
  tab.click("Rematch")
  expect saved_in(tab) == json.decode<Saved>(newer)
  expect tab.is_visible(css(".stall"))
}

test "a game against a rival has no rematch" {
  expect open_ledger().texts(css(".row button")) == ["Share these rugs", "Play again"]
}

test "friends who tie, or whose silence only cost, are named too" {
  names = Names.named(ana_and_ben())
  even = Tally { gain: 10, face_down: 9, from_silence: 5 }
  costly = Tally { gain: 0, face_down: 10, from_silence: -5 }
  expect who_won(even, even, names).0 == "Ana and Ben are level"
  expect who_won(even, costly, names).0 == "Ana beat Ben by 10"
  expect verdict(even, even, names)
    == "Ana and Ben kept as many cards face down. Silence paid Ana and Ben the same."
  expect verdict(even, costly, names) == "Ben kept more cards face down. Ana's silence paid better."
  expect verdict(costly, costly, names).ends_with("Silence paid neither Ana nor Ben.")
}

test "friends who walk away from every deal are level, with nothing to chart" {
  tab = open_friends()
  for _ in 0..8 {
    tab.click(css("#uncover"))
    tab.click("Walk away")
    tab.click(css("#next"))
  }

  expect tab.is_visible("Ana and Ben are level")
  expect tab.is_visible("Ana's 0 and Ben's 0 make up the 0 of bonus that they saved.")
  expect tab.texts(css(".question > p > *"))
    == ["Ana hid 24 of 24 cards, for", "0", "Ben hid 24 of 24 cards, for", "0"]
  expect tab.texts(css(".silences li > svg:first-child text")) == List<Text>.filled(8, "no sale")
}
