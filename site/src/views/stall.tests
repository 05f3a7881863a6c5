import json
import test_tabs { BrowserTab, css }
import ../pages { open_saved, saved_game }
import ../rules/cards { Grade, Side }
import ../rules/deal { Deal, Move }
import ../rules/rival { Temper }
import ../rules/round { Round }
import ../rules/samples { ana_and_ben, coarse_knots, fine_dye, offer, round_after, sample_deal }

with test_tabs

const attributes: List<Text> = [
  "class", "style", "title", "aria-label", "x", "width", "d", "points", "transform", "min", "max",
]

// Lists the attributes of an element and of everything inside it, which a curious player could
// read.
fn markup(tab: BrowserTab, selector: Str) -> List<Text> {
  var found = attributes.filter_map(name => tab.attribute(css(selector), name))
  for child in 1..=tab.count(css("{selector} > *")) {
    found.append(markup(tab, "{selector} > :nth-child({child})"))
  }

  found
}

// The words and the markup of a screen, and then of "Deals so far" and its lines.
fn read_and_close(tab: BrowserTab) -> (Text, List<Text>) {
  (words, found) = (tab.screen(), markup(tab, "header.top-bar") + markup(tab, "main"))
  tab.click("Deals so far")
  page = (words + tab.screen(), found + markup(tab, ".deals tbody"))
  tab.close()
  page
}

// All that the page holds after these moves, when the rival's last two cards have this grade.
fn page_with(secret: Grade, player: Side, moves: [Move]) -> (Text, List<Text>) {
  var hands = [sample_deal().seller.hand, sample_deal().buyer.hand]
  for place in [1, 2] { hands[Int(player.other())][place].grade = secret }
  var deal = Deal(hands[0], hands[1])
  for move in moves { deal.play(deal.turn(), move) }

  round = Round { deal, player, temper: Temper { ..samples.soraya, bluff: Int(secret) * 20 } }
  earlier: List<Round> = if player == :seller { [] } else { [round_after(:seller, [:walk_away])] }
  tab = open_saved(saved_game(earlier, round))
  expect tab.is_visible(css(".stall"))
  read_and_close(tab)
}

const offers: List<Move> = [
  offer(800, shown: fine_dye),
  offer(600, shown: coarse_knots),
  offer(700),
]

test "nothing on the page depends on the rival's face-down cards or their bluff" {
  set_time_limit(120s)
  player = each(Side.seller, Side.buyer)
  moves = offers[..each(0..4)]
  expect page_with(:ruined, player, moves) == page_with(:superb, player, moves)
}

test "once the deal is over, both the words and the markup do depend on them" {
  set_time_limit(120s)
  (bad, good) =
    (page_with(:ruined, :seller, [:walk_away]), page_with(:superb, :seller, [:walk_away]))
  expect bad.0 != good.0 and bad.1 != good.1
}

// The same for Ana, who's selling, and Ben, when the last two cards of these sides are ruined. With
// `pressed`, that player has opened their turn.
fn friends_page(unlucky: [Side], moves: [Move], pressed: Str? = none) -> (Text, List<Text>) {
  var hands = [sample_deal().seller.hand, sample_deal().buyer.hand]
  for side in unlucky {
    for place in [1, 2] { hands[Int(side)][place].grade = :ruined }
  }

  var deal = Deal(hands[0], hands[1])
  for move in moves { deal.play(deal.turn(), move) }
  round = Round { deal, player: :seller, temper: none }
  tab = open_saved(
    json.fill(`{"game": {"market": 0, "current": ?, "friends": ?}}`, round, ana_and_ben())
  )
  if pressed is some(name) { tab.click("I'm {name}") }
  expect tab.is_visible(css(if pressed is none { ".cover" } else { ".stall" }))
  read_and_close(tab)
}

test "nothing on a covered page depends on either friend's face-down cards" {
  set_time_limit(120s)
  moves = offers[..each(0..4)]
  expect friends_page([], moves) == friends_page([:seller, :buyer], moves)
}

test "a friend's turn depends on their own face-down cards, and not on the other's" {
  set_time_limit(120s)
  (name, side, made) = each(("Ana", Side.seller, 2), ("Ben", Side.buyer, 1))
  usual = friends_page([], offers[..made], pressed: name)
  expect usual == friends_page([side.other()], offers[..made], pressed: name)
  expect usual != friends_page([side], offers[..made], pressed: name)
}
