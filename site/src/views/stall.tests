import test_tabs { BrowserTab, css }
import ../pages { open_saved, saved_deal }
import ../rules/cards { Grade, Side }
import ../rules/deal { Deal, Move }
import ../rules/rival { Temper }
import ../rules/round { Round }
import ../rules/samples { after, ana_and_ben, coarse_knots, fine_dye, offer, sample_deal, soraya }

with test_tabs

const attributes: List<Text> = [
  "class", "style", "title", "aria-label", "x", "width", "d", "points", "transform", "min", "max",
]

// Lists the attributes of an element and of everything inside it, which a curious player could
// read.
fn markup(tab: BrowserTab, selector: Str) -> List<Text> {
  var found = attributes.filter_map(name => tab.attribute(css(selector), name))
  for child in 1..=tab.count(css("{selector} > *")) {
    found.append(markup(tab, "{selector} > :nth-child({child})"))
  }

  found
}

// The words and the markup of a saved game's screen, and then of "Deals so far" and its lines. With
// `pressed`, that friend has opened their turn.
fn read_page(saved: Text, screen: Str, pressed: Str? = none) -> (Text, List<Text>) {
  tab = open_saved(saved)
  if pressed is some(name) { tab.click("I'm {name}") }
  expect tab.is_visible(css(screen))
  (words, found) = (tab.screen(), markup(tab, "header.top-bar") + markup(tab, "main"))
  tab.click("Deals so far")
  page = (words + tab.screen(), found + markup(tab, ".deals tbody"))
  tab.close()
  page
}

// The sample deal after these moves, when the last two cards of these sides have this grade.
fn deal_with(secret: Grade, holders: [Side], moves: [Move]) -> Deal {
  var hands = [sample_deal().seller.hand, sample_deal().buyer.hand]
  for side in holders {
    for place in [1, 2] { hands[Int(side)][place].grade = secret }
  }

  after(moves, from: Deal(hands[0], hands[1]))
}

// The rival's last two cards have this grade, and their bluff goes with it.
fn rivals_page(secret: Grade, player: Side, moves: [Move]) -> (Text, List<Text>) {
  temper = Temper { ..soraya, bluff: Int(secret) * 20 }
  round = Round { deal: deal_with(secret, [player.other()], moves), player, temper }
  read_page(saved_deal(round), ".stall")
}

// Ana is selling to Ben, and the last two cards of these sides are ruined.
fn friends_page(unlucky: [Side], moves: [Move], pressed: Str? = none) -> (Text, List<Text>) {
  round = Round { deal: deal_with(:ruined, unlucky, moves), player: :seller, temper: none }
  screen = if pressed is none { ".cover" } else { ".stall" }
  read_page(saved_deal(round, friends: ana_and_ben()), screen, pressed: pressed)
}

const offers: List<Move> = [
  offer(800, shown: fine_dye),
  offer(600, shown: coarse_knots),
  offer(700),
]

test "nothing on the page depends on the rival's face-down cards or their bluff" {
  set_time_limit(120s)
  player = each(Side.seller, Side.buyer)
  moves = offers[..each(0..4)]
  expect rivals_page(:ruined, player, moves) == rivals_page(:superb, player, moves)
}

test "once the deal is over, both the words and the markup do depend on them" {
  set_time_limit(120s)
  (bad, good) =
    (rivals_page(:ruined, :seller, [:walk_away]), rivals_page(:superb, :seller, [:walk_away]))
  expect bad.0 != good.0 and bad.1 != good.1
}

test "nothing on a covered page depends on either friend's face-down cards" {
  set_time_limit(120s)
  moves = offers[..each(0..4)]
  expect friends_page([], moves) == friends_page([:seller, :buyer], moves)
}

test "a friend's turn depends on their own face-down cards, and not on the other's" {
  set_time_limit(120s)
  (name, side, made) = each(("Ana", Side.seller, 2), ("Ben", Side.buyer, 1))
  usual = friends_page([], offers[..made], pressed: name)
  expect usual == friends_page([side.other()], offers[..made], pressed: name)
  expect usual != friends_page([side], offers[..made], pressed: name)
}
