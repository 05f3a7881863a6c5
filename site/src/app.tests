import test_tabs { BrowserTab, css, open_blank_tab, open_tab, wait }
import ./pages {
  is_in_window, offer_as, open_deal, open_friends, open_saved, save_unheard, saved_eighth_deal,
  saved_game, unread_game, with_ledger_open,
}
import ./rules/friends { Friends }
import ./rules/rival { Temper }
import ./rules/round { Round }
import ./rules/samples { fine_dye, first_release, offer, round_after, sample_rounds }

with test_tabs

const soraya = css("#soraya")

fn number_in(tab: BrowserTab, selector: Str) -> Int {
  tab.texts(css(selector))[0].replace("−", "-").to_int() else panic("{selector} isn't a number")
}

fn is_loaded(saved: Str) -> Bool {
  not open_saved(saved).is_visible("Choose a rival for eight deals")
}

fn forge(saved: Str, part: Str, forgery: Str) -> Text {
  expect saved.contains(part)
  saved.replace(part, forgery)
}

test "through a whole game, each gain follows from the cards, the price and the bonus" {
  tab = open_tab("/")
  tab.click(soraya)
  var score = 0
  for number in 1..=8 {
    expect tab.is_visible("Deal {number} of 8")
    is_selling = number % 2 == 1
    if is_selling {
      tab.type("Your price", "1200")
      tab.click(css("#offer"))
    }

    wait(2s)
    price = number_in(tab, ".offer:not(.own) .price")
    tab.click(css("#accept"))
    worth = tab.texts(css(".hand .value")).sum(value => value.to_int() else panic("not a value"))
    gain = if is_selling { 70 + price - worth } else { 80 + worth - price }
    score += gain
    expect number_in(tab, ".split b") == gain and number_in(tab, ".score b") == score
    tab.click(css("#next"))
  }

  expect tab.is_visible("Who profited from saying less?") and number_in(tab, "hgroup b") == score
  tab.reload()
  tab.click("Play again")
  expect tab.is_visible("Choose a rival for eight deals")
}

test "the rival who's chosen is the one who's played, at their first wariness" {
  (name, wariness) = each(("Tobias", 3), ("Soraya", 6), ("Ilyas", 9))
  tab = open_tab("/")
  tab.click(css(".rival", showing: name))
  expect tab.texts(css(".who h2, .who small")) == ["{name}", "Wariness {wariness}/10"]
}

test "the page shows what the rival has learned, and their answer follows it" {
  round = round_after(:seller, [], temper: Temper { ..samples.soraya, wariness: 10 })
  tab = open_saved(saved_game([], round))
  expect tab.is_visible("Wariness 10/10")
  expect tab.texts(css(".impression .worse")) == ["180"]
  tab.type("Your price", "900")
  tab.click(css("#offer"))
  wait(2s)
  expect tab.is_visible("Accept 490")
}

test "the score counts the deals that are settled" {
  tab = open_saved(saved_game(sample_rounds(), round_after(:buyer, [offer(700)])))
  expect tab.texts(css(".score")) == ["You +15", "Soraya +285"] and tab.is_visible("Deal 4 of 8")
}

test "a game is still there after a reload" {
  tab = open_tab("/")
  tab.click(soraya)
  cards = tab.texts(css(".yours .title"))
  tab.reload()
  expect cards.size == 3 and tab.texts(css(".yours .title")) == cards
}

test "a game that the first release saved is still loaded" {
  tab = open_saved(first_release.utf8_lossy())
  expect tab.is_visible("Soraya beat you by 640")
  expect tab.texts(css(".score")) == ["You −10", "Soraya +630"]
}

test "a saved game in which a card was forged isn't loaded" {
  honest = saved_game([], round_after(:seller, [offer(700, shown: fine_dye)]))
  expect open_saved(honest).is_visible("Deal 1 of 8")
  forged = honest.replace(
    `"shown":{"aspect":"dye","grade":"fine"}`,
    `"shown":{"aspect":"dye","grade":"superb"}`,
  )
  expect open_saved(forged).is_visible("Choose a rival for eight deals")
}

test "a saved game in which one card is shown more than once isn't loaded" {
  moves = [offer(700, shown: fine_dye), offer(500), offer(690), offer(510), offer(680)]
  honest = saved_game([], round_after(:seller, moves))
  expect is_loaded(honest)

  shown = `"shown":{"aspect":"dye","grade":"fine"}`
  twice = forge(honest, `"price":680`, `"price":680,` + shown)
  expect not is_loaded(twice)
  expect not is_loaded(forge(twice, `"price":690`, `"price":690,` + shown))
}

test "a saved game whose rug has two cards for one aspect isn't loaded" {
  honest = saved_game([], round_after(:seller, []))
  expect is_loaded(honest)
  expect not is_loaded(forge(honest, `"wool"`, `"dye"`))
  expect not is_loaded(forge(honest, `"knots"`, `"dye"`))
}

test "a saved game in which the roles don't alternate, or the rival changes, isn't loaded" {
  (sale, purchase) = (round_after(:seller, [:walk_away]), round_after(:buyer, [:walk_away]))
  expect is_loaded(saved_game([sale], purchase))
  expect not is_loaded(saved_game([sale], sale))
  expect not is_loaded(saved_game([purchase], purchase))

  stranger = Round { ..purchase, temper: Temper { ..samples.soraya, rival: :tobias } }
  expect not is_loaded(saved_game([sale], stranger))
}

test "a saved game whose ledger is open before the eighth deal has ended isn't loaded" {
  for honest in [
    saved_game([], round_after(:seller, [])),
    saved_game([], round_after(:seller, [:walk_away])),
    saved_eighth_deal([offer(700)]),
  ] {
    expect is_loaded(honest)
    expect not is_loaded(with_ledger_open(honest))
  }
}

test "a move in a tab that hasn't heard the latest offer doesn't accept a price unseen" {
  moves = [offer(900), offer(600)]
  tab = open_deal(:seller, moves)
  newer = saved_game([], round_after(:seller, moves + [offer(800), offer(500)]))
  save_unheard(tab, newer)
  expect tab.is_visible("Accept 600")
  tab.click(css("#accept"))
  tab.reload()
  expect tab.is_visible("Accept 500")
}

test "giving up asks first, and the rival doesn't answer a game that has gone" {
  tab = open_deal(:buyer)
  tab.click("New game")
  tab.click("Keep playing")
  expect tab.is_visible("Deal 2 of 8")
  tab.click("New game")
  tab.click("Give up")
  wait(2s)
  expect tab.is_visible("Choose a rival for eight deals")
}

test "giving up asks between deals too, but not once the ledger is open" {
  tab = open_deal(:seller, [:walk_away])
  tab.click("New game")
  tab.click("Keep playing")
  expect tab.is_visible("Deal 1 of 8")

  finished = open_saved(unread_game())
  finished.click("Open the ledger")
  finished.click("New game")
  expect finished.is_visible("Choose a rival for eight deals")
}

test "the rules open and close" {
  tab = open_tab("/")
  tab.click("How to play")
  expect tab.is_visible("Silence is heard.") and tab.is_visible("Playing a friend.")
  expect tab.has_text(css(".help"), "“Deals so far”, in the top bar")
  tab.click("Got it")
  expect not tab.is_visible("Silence is heard.")
}

test "the card on the first screen turns over and shows on the rug" {
  tab = open_tab("/")
  expect tab.count(css(".holes")) == 0
  tab.click("Turn the card over")
  expect tab.is_visible("Moth damage") and tab.count(css(".holes")) == 1
}

test "clicking at random never breaks the page" {
  set_time_limit(120s)
  open_deal(:seller).run_random_steps(60)
}

test "a double click makes one move, and not another on the button that appears" {
  tab = open_deal(:buyer, [offer(700)])
  tab.double_click(css("#accept"))
  expect tab.is_visible("Bought for 700. It was worth 640.")
  tab.double_click("Next rug")
  expect tab.is_visible("Deal 3 of 8") and tab.count(css(".settlement")) == 0
}

test "every screen fits a phone" {
  set_time_limit(120s)
  tab = open_saved(saved_eighth_deal([offer(1200, shown: fine_dye)]))
  tab.resize(360, 740)
  for step in [css("#accept"), "Open the ledger", "Play again", "How to play"] {
    expect not tab.overflows_horizontally(css("html"))
    tab.click(step)
  }
}

test "on a phone, Accept stays on the screen beside an offer that shows a card" {
  tab = open_deal(:buyer, [offer(700)])
  tab.resize(360, 740)
  tab.click("Show Gold tassels, worth 180")
  accept = tab.bounding_box(css("#accept"))
  expect accept.x + accept.width <= 360.0
}

test "in a narrow window, what the rival says doesn't cover their cards" {
  tab = open_deal(:buyer, [offer(700)])
  tab.resize(1100, 800)
  expect not tab.bounding_box(css("blockquote")).overlaps(tab.bounding_box(css(".hand.theirs")))
}

// Phones, wide screens, and both sides of each width at which the stall or the top bar changes.
const widths = [320, 360, 384, 385, 672, 673, 896, 897, 1088, 1089, 1280, 1600]

test "at any width, each screen keeps its parts in their boxes" {
  set_time_limit(120s)
  tab = open_saved(saved_eighth_deal([offer(1200)]))
  tab.type("Your price", "1195")
  for step in ["Show Gold tassels, worth 180", css("#accept"), "Open the ledger", "Play again"] {
    tab.click(step)
    for width in widths {
      tab.resize(width, 900)
      boxes: List<Text> = ["html", ".top-bar", ".sheet", ".speaker", ".ledger", "#offer", "#accept"]
      spilled =
        boxes.filter(box => tab.count(css(box)) > 0 and tab.overflows_horizontally(css(box)))
      expect (width, spilled) == (width, [])
    }
  }
}

test "the game goes on when the browser can't save it" {
  tab = open_deal(:seller)
  tab.set_storage_full(true)
  tab.type("Your price", "900")
  tab.click(css("#offer"))
  wait(2s)
  tab.click(css("#accept"))
  expect tab.is_visible("Sold for 540. It was worth 640.")
}

const widest_name = "WWWWWWWWWWWW"

// The eighth deal between two friends, in which the first named is to answer the seventh offer.
fn open_long_names(second: Str) -> BrowserTab {
  moves = [offer(1200, shown: fine_dye)] + List.filled(6, offer(1100))
  open_saved(saved_eighth_deal(moves, friends: Friends.named(widest_name, second)))
}

test "at any width, the longest names keep to their boxes on every screen" {
  set_time_limit(120s)
  tab = open_long_names(each("<b>Zoë</b>", "🧶".repeat(12)))
  boxes: List<Text> = [
    "html", ".top-bar", ".sheet", ".nameplate", ".impression", "#uncover", ".parts > *", ".ledger",
  ]
  for step in [css("#uncover"), css("#accept"), "Open the ledger", "Rematch"] {
    for width in widths {
      tab.resize(width, 900)
      spilled =
        boxes.filter(box => tab.count(css(box)) > 0 and tab.overflows_horizontally(css(box)))
      expect (width, spilled) == (width, [])
    }

    wait(1s)
    tab.click(step)
  }
}

test "on a phone, neither the cover's button nor the account needs scrolling, whatever the names" {
  set_time_limit(120s)
  (width, height) = each((320, 568), (390, 844), (844, 390))
  tab = open_long_names("MMMMMMMMMMMM")
  tab.resize(width, height)
  offer_as(tab, widest_name, 50)
  expect tab.count(css(".cover li")) == 8
  expect is_in_window(tab, css(".top-bar"), height) and is_in_window(tab, css("#uncover"), height)
  wait(1s)
  tab.click(css("#uncover"))
  expect is_in_window(tab, css(".nameplate"), height)
  wait(1s)
  tab.click(css("#accept"))
  expect is_in_window(tab, css(".settlement"), height)
}

test "clicking at random never breaks a game between friends" {
  set_time_limit(120s)
  open_friends().run_random_steps(60)
}

// A touch screen has larger words and buttons.
fn reopen_with_touch(tab: BrowserTab) -> BrowserTab {
  tab.close()
  phone = open_blank_tab()
  phone.add_touch_screen()
  phone.visit("/")
  phone
}

// The eighth deal, against Soraya or else a friend with this name.
fn open_last_deal(friend: Str?, has_touch: Bool) -> BrowserTab {
  tab = if friend is some(name) {
    open_long_names(name)
  } else {
    open_saved(saved_eighth_deal([offer(1200)]))
  }

  if has_touch { reopen_with_touch(tab) } else { tab }
}

test "at any width, the deals so far need no sideways scrolling, and “Close” stays in view" {
  set_time_limit(120s)
  friends: List<Text?> = [none, "MMMMMMMMMMMM", "🧶".repeat(12)]
  tab = open_last_deal(friends[each(0..3)], each(false, true))
  tab.click("Deals so far")
  boxes: List<Text> = ["html", ".deals", ".lines > :has(table)", ".totals"]
  for width in widths[..] + [720, 768, 769, 844, 1024, 1025] {
    tab.resize(width, 390)
    expect (width, boxes.filter(box => tab.overflows_horizontally(css(box)))) == (width, [])
    frame = tab.bounding_box(css(".deals"))
    expect frame.x >= 0.0 and frame.x + frame.width <= F64(width)
    expect is_in_window(tab, "Close", 390) and is_in_window(tab, css(".totals"), 390)
  }
}

test "on a phone, the top bar is no taller with “Deals so far” than it is without" {
  set_time_limit(120s)
  friends: List<Text?> = [none, "Ben", "MMMMMMMMMMMM"]
  friend = friends[each(0..3)]
  tab = open_last_deal(friend, each(false, true))
  if friend is not none { tab.press_in(css("#uncover"), "enter") }
  tab.press_in(css("#accept"), "enter")
  crowded = phone_widths.map(width => bar_height(tab, width))
  tab.press_in("Open the ledger", "enter")
  expect not tab.is_visible("Deals so far")
  for i, width in phone_widths {
    expect (width, crowded[i] <= bar_height(tab, width)) == (width, true)
  }
}

// Phones either way up, and both sides of each width at which the bar makes room for the button.
const phone_widths = [320, 352, 353, 360, 375, 390, 412, 430, 528, 529, 568, 667, 844, 897, 956]

fn bar_height(tab: BrowserTab, width: Int) -> F64 {
  tab.resize(width, 700)
  expect not tab.overflows_horizontally(css(".top-bar"))
  tab.bounding_box(css(".top-bar")).height
}
