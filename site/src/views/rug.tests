import test_tabs { css }
import ../pages { open_saved, saved_game }
import ../rules/deal { Deal }
import ../rules/round { Round }
import ../rules/samples { round_after }

expect grade_of(:dye, [Card { aspect: :pile, grade: :ruined }]) == :plain
expect grade_of(:pile, [Card { aspect: :pile, grade: :ruined }]) == :ruined

test "each ruined aspect leaves its own mark on the rug, and no other" with test_tabs {
  marks: List<(Aspect, Text)> = [
    (:dye, ".stains"),
    (:wool, ".tufts"),
    (:pile, ".holes"),
    (:fringe, ".fringe-ruined"),
    (:origin, ".stamp-ruined"),
  ]
  for (ruined, _) in marks {
    cards = Aspect.all.map(aspect => Card {
      aspect,
      grade: if aspect == ruined { :ruined } else { :plain },
    })

    var deal = Deal([cards[0], cards[1], cards[2]], [cards[3], cards[4], cards[5]])
    deal.play(:seller, :walk_away)
    tab = open_saved(saved_game([], Round { ..round_after(:seller, []), deal }))
    for (aspect, mark) in marks { expect (tab.count(css(mark)) > 0) == (aspect == ruined) }
  }
}
