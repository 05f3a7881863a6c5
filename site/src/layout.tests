// Whether each screen fits its window. These run in Chromium, since they need its layout.
import test_tabs { BrowserTab, css, open_blank_tab, wait }
import ./pages { is_in_window, offer_as, open_deal, open_saved, saved_eighth_deal }
import ./rules/friends { Friends }
import ./rules/samples { fine_dye, offer }

with test_tabs

// Phones, wide screens, and both sides of each width at which the stall or the top bar changes.
const widths = [320, 360, 384, 385, 672, 673, 896, 897, 1088, 1089, 1280, 1600]

// At each of those widths, whichever of these boxes are on the screen hold all that's in them.
fn expect_no_spills(tab: BrowserTab, boxes: [Text]) {
  for width in widths {
    tab.resize(width, 900)
    spilled = boxes.filter(box => tab.count(css(box)) > 0 and tab.overflows_horizontally(css(box)))
    expect (width, spilled) == (width, [])
  }
}

const widest_name = "WWWWWWWWWWWW"

// The eighth deal between two friends, in which the first named is to answer the seventh offer.
fn open_long_names(second: Str) -> BrowserTab {
  moves = [offer(1200, shown: fine_dye)] + List.filled(6, offer(1100))
  open_saved(saved_eighth_deal(moves, friends: Friends.named(widest_name, second)))
}

// A touch screen has larger words and buttons.
fn reopen_with_touch(tab: BrowserTab) -> BrowserTab {
  tab.close()
  phone = open_blank_tab()
  phone.add_touch_screen()
  phone.visit("/")
  phone
}

// The eighth deal, against Soraya or else a friend with this name.
fn open_last_deal(friend: Str?, has_touch: Bool) -> BrowserTab {
  tab = if friend is some(name) {
    open_long_names(name)
  } else {
    open_saved(saved_eighth_deal([offer(1200)]))
  }

  if has_touch { reopen_with_touch(tab) } else { tab }
}

test "every screen fits a phone" {
  set_time_limit(120s)
  tab = open_saved(saved_eighth_deal([offer(1200, shown: fine_dye)]))
  tab.resize(360, 740)
  for step in [css("#accept"), "Open the ledger", "Play again", "How to play"] {
    expect not tab.overflows_horizontally(css("html"))
    tab.click(step)
  }
}

test "on a phone, Accept stays on the screen beside an offer that shows a card" {
  tab = open_deal(:buyer, [offer(700)])
  tab.resize(360, 740)
  tab.click("Show Gold tassels, worth 180")
  accept = tab.bounding_box(css("#accept"))
  expect accept.x + accept.width <= 360.0
}

test "in a narrow window, what the rival says doesn't cover their cards" {
  tab = open_deal(:buyer, [offer(700)])
  tab.resize(1100, 800)
  expect not tab.bounding_box(css("blockquote")).overlaps(tab.bounding_box(css(".hand.opponent")))
}

test "at any width, each screen keeps its parts in their boxes" {
  set_time_limit(120s)
  tab = open_saved(saved_eighth_deal([offer(1200)]))
  tab.type("Your price", "1195")
  boxes: List<Text> = ["html", ".top-bar", ".sheet", ".speaker", ".ledger", "#offer", "#accept"]
  for step in ["Show Gold tassels, worth 180", css("#accept"), "Open the ledger", "Play again"] {
    tab.click(step)
    expect_no_spills(tab, boxes)
  }
}

test "at any width, the longest names keep to their boxes on every screen" {
  set_time_limit(120s)
  tab = open_long_names(each("<b>Zoë</b>", "🧶".repeat(12)))
  boxes: List<Text> = [
    "html", ".top-bar", ".sheet", ".nameplate", ".impression", "#uncover", ".part-table > *",
    ".ledger",
  ]
  for step in [css("#uncover"), css("#accept"), "Open the ledger", "Rematch"] {
    expect_no_spills(tab, boxes)
    wait(1s)
    tab.click(step)
  }
}

test "on a phone, neither the cover's button nor the account needs scrolling, whatever the names" {
  set_time_limit(120s)
  (width, height) = each((320, 568), (390, 844), (844, 390))
  tab = open_long_names("MMMMMMMMMMMM")
  tab.resize(width, height)
  offer_as(tab, widest_name, 50)
  expect tab.count(css(".cover li")) == 8
  expect is_in_window(tab, css(".top-bar"), height) and is_in_window(tab, css("#uncover"), height)
  wait(1s)
  tab.click(css("#uncover"))
  expect is_in_window(tab, css(".nameplate"), height)
  wait(1s)
  tab.click(css("#accept"))
  expect is_in_window(tab, css(".settlement"), height)
}

test "at any width, the deals so far need no sideways scrolling, and “Close” stays in view" {
  set_time_limit(120s)
  friends: List<Text?> = [none, "MMMMMMMMMMMM", "🧶".repeat(12)]
  tab = open_last_deal(friends[each(0..3)], each(false, true))
  tab.click("Deals so far")
  boxes: List<Text> = ["html", ".deals", ".lines > :has(table)", ".totals"]
  for width in widths[..] + [720, 768, 769, 844, 1024, 1025] {
    tab.resize(width, 390)
    expect (width, boxes.filter(box => tab.overflows_horizontally(css(box)))) == (width, [])
    frame = tab.bounding_box(css(".deals"))
    expect frame.x >= 0.0 and frame.x + frame.width <= F64(width)
    expect is_in_window(tab, "Close", 390) and is_in_window(tab, css(".totals"), 390)
  }
}

// Phones either way up, and both sides of each width at which the bar makes room for the button.
const phone_widths = [320, 352, 353, 360, 375, 390, 412, 430, 528, 529, 568, 667, 844, 897, 956]

fn bar_height(tab: BrowserTab, width: Int) -> F64 {
  tab.resize(width, 700)
  expect not tab.overflows_horizontally(css(".top-bar"))
  tab.bounding_box(css(".top-bar")).height
}

test "on a phone, the top bar is no taller with “Deals so far” than it is without" {
  set_time_limit(120s)
  friends: List<Text?> = [none, "Ben", "MMMMMMMMMMMM"]
  friend = friends[each(0..3)]
  tab = open_last_deal(friend, each(false, true))
  if friend is not none { tab.press_in(css("#uncover"), "enter") }
  tab.press_in(css("#accept"), "enter")
  crowded = phone_widths.map(width => bar_height(tab, width))
  tab.press_in("Open the ledger", "enter")
  expect not tab.is_visible("Deals so far")
  for i, width in phone_widths {
    expect (width, crowded[i] <= bar_height(tab, width)) == (width, true)
  }
}
