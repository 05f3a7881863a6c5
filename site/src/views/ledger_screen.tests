import test_tabs { BrowserTab, css }
import ../pages { open_saved, saved_game }
import ../rules/samples { eight_rounds, offer, round_after }

with test_tabs

fn open_ledger() -> BrowserTab {
  rounds = eight_rounds()
  tab = open_saved(saved_game(rounds[..7], rounds[7]))
  tab.click("Open the ledger")
  tab
}

test "the ledger says who won, and who profited from saying less" {
  tab = open_ledger()
  expect tab.is_visible("Soraya beat you by 810")
  expect tab.is_visible("Your +45 and Soraya's +855 make up the 900 of bonus that you saved.")
  expect tab.is_visible("You kept more cards face down. Your silence paid better.")
  expect tab.texts(css(".question .yours > *")) == ["You hid 21 of 24 cards, for", "+408"]
  expect tab.texts(css(".question .theirs > *")) == ["Soraya hid 18 of 24 cards, for", "+360"]
}

test "each deal has its line" {
  tab = open_ledger()
  expect tab.count(css("tbody tr")) == 8
  expect tab.texts(css("tbody tr:nth-child(-n+3) td")).chunks(9).map(row => row.join(" | ")) == [
    "1 | Selling the Jade Kazak | 640 | 625 | 2 | 2 | +55 | +85 | 140",
    "2 | Buying the Midnight Shiraz | 640 | 760 | 3 | 2 | −40 | +200 | 160",
    "3 | Selling the Indigo Heriz | 640 | no sale | 3 | 3 | 0 | 0 | 0",
  ]
}

test "the bars are as tall as what silence earned" {
  tab = open_ledger()
  expect tab.texts(css(".silences .yours")) == ["+56", "+80", "+80", "+56", "+56", "+80"]
  expect tab.texts(css(".silences .theirs")) == ["+80", "+40", "+40", "+80", "+80", "+40"]
  expect tab.attribute(css(".silences li:first-child .yours rect"), "height") == "77"
  expect tab.attribute(css(".silences li:first-child .theirs rect"), "height") == "110"
}

test "sharing copies a link to this market" {
  tab = open_ledger()
  tab.click("Share these rugs")
  link = tab.copied() else ""
  expect link.starts_with("http")
    and link.ends_with("/?market=0")
    and tab.is_visible("Link copied.")
}

test "the verdict allows for ties, and for silence that only cost" {
  costly = Tally { gain: 10, face_down: 9, from_silence: -30 }
  costlier = Tally { gain: 10, face_down: 12, from_silence: -50 }
  expect outcome(costly, costlier, "Ilyas").0 == "You and Ilyas are level"
  expect verdict(costly, costlier, "Ilyas")
    == "Ilyas kept more cards face down. Silence paid neither of you."
}

test "silence that cost the player hangs below the line, even in a game that they won" {
  // She guessed 228 for cards worth 260, and the player guessed 300 for cards worth 380.
  pair = [round_after(:seller, [offer(700), :accept]), round_after(:buyer, [:walk_away])]
  tab = open_saved(saved_game(List.filled_by(7, i => pair[i % 2]), pair[1]))
  tab.click("Open the ledger")
  expect tab.is_visible("You beat Soraya by 480")
  expect tab.attribute(css(".silences li:first-child > svg > path"), "d") == "M0 96H100"
  expect tab.attribute(css(".silences li:first-child .yours rect"), "y") == "96"
  expect tab.attribute(css(".silences li:first-child .theirs rect"), "y") == "18"
}

test "the verdict names whoever's silence paid better, even if they hid fewer cards" {
  quiet = Tally { gain: 0, face_down: 12, from_silence: 10 }
  shrewd = Tally { gain: 0, face_down: 9, from_silence: 11 }
  expect verdict(quiet, shrewd, "Ilyas")
    == "You kept more cards face down. Ilyas's silence paid better."
  expect verdict(shrewd, quiet, "Ilyas")
    == "Ilyas kept more cards face down. Your silence paid better."
  expect verdict(quiet, quiet, "Ilyas")
    == "You each kept as many cards face down. Silence paid you both the same."
}

test "a price that was turned down isn't listed as a sale" {
  tab = open_saved(saved_game(eight_rounds()[..7], round_after(:buyer, [offer(700), :walk_away])))
  tab.click("Open the ledger")
  expect tab.texts(css("tbody tr:last-child td"))[2..].join(" | ")
    == "640 | no sale | 3 | 3 | 0 | 0 | 0"
}
