// A chart of the haggling. Prices run across it, and each offer is a rung further down.
import ../rules/cards { Side }
import ../rules/deal { Offer, Price, bonus_after, max_offers }
import ../rules/round { Round }
import ./scale { Scale }
import ./words { Names }

const left = 68.0
const width = 328.0
const top = 24
const rung_height = 27
const bottom = top + max_offers * rung_height

fn x_of(scale: Scale, price: Int) -> F64 { (left + width * scale.fraction(price)).round() }

fn y_of(rung: Int) -> Int { top + rung * rung_height + rung_height / 2 }

// An offer's label starts this far from the middle of its tag.
const label_offset = 26.0

// No label's letters are wider than this on average, even in a phone's larger type.
const letter_width = 8.0

fn label_of(offer: Offer) -> Str { offer.shown?.title() else "silence" }

// A tag has to be this far from an end of the scale for a card's title to fit on that side. The
// title may also use the chart's margin, which is a little wider on the left.
const room_on_left = 75.0
const room_on_right = 85.0

// Labels face outward, away from the line between offers, unless they'd run off the chart. So a
// seller's is usually on the right of its tag, and a buyer's on the left.
fn is_label_on_left(x: F64, rung: Int) -> Bool {
  if rung % 2 == 0 { x > left + width - room_on_right } else { x > left + room_on_left }
}

// A line down the chart at this price, with a gap wherever it would strike through a label.
fn line_at(price: Int, scale: Scale, history: [(Side, Offer)]) -> Text {
  var path = "M0 {top - 4}"
  for rung, (_, offer) in history {
    x = x_of(scale, offer.price)
    distance = (x_of(scale, price) - x) * (if is_label_on_left(x, rung) { -1.0 } else { 1.0 })
    if 0.0 < distance < label_offset + letter_width * F64(label_of(offer).size) {
      path.add("V{y_of(rung) - 10}M0 {y_of(rung) + 10}")
    }
  }

  "{path}V{bottom}"
}

fn describe(round: Round, names: Names) -> Text {
  offers = round.deal.history().map(((side, offer)) => {
    manner = if offer.shown is some(card) { "showing {card.title()}" } else { "in silence" }
    "{names.at(round, side)} offered {offer.price}, {manner}."
  })

  if offers.is_empty() { "No offers yet." } else { offers.join(" ") }
}

// The chart from the player's own seat, with the worth's range and the price that they've typed.
pub view OwnLadder(round: Round, names: Names, draft: Price?) {
  (least, most) = round.seat().possible_worth()
  guess = round.advised_guess(round.player)

  <Ladder round={round} names={names} possible={(least, most)} draft={draft}>
    if round.deal.is_over() {
      "Your last guess at its worth was " <b>"{guess}"</b> "."
    } else if least == most {
      "You've seen every card, and it's worth " <b>"{guess}"</b> "."
    } else {
      "Your guess at its worth is " <b>"{guess}"</b> ". It must be from {least} to {most}."
    }
  </Ladder>
}

// The chart in two friends' account. Each had a different range, so it has neither.
pub view FriendsLadder(round: Round, names: Names) {
  <Ladder round={round} names={names}>
    "{names.subject()}'s last guess at its worth was " <b>"{round.advised_guess(round.player)}"</b>
    ", and {names.opponent()}'s was " <b>"{round.advised_guess(round.opponent())}"</b> "."
  </Ladder>
}

// Its children are its caption.
view Ladder(
  round: Round,
  names: Names,
  possible: (Int, Int)? = none,
  draft: Price? = none,
  children: view(),
) {
  scale = Scale.of(round)
  history = round.deal.history()

  <figure>
    <figcaption>children()</figcaption>
    <svg
      class="ladder"
      viewBox="0 0 420 {bottom + 18}"
      role="img"
      aria-label={describe(round, names)}
    >
      if possible is some((least, most)) {
        <rect
          class="possible"
          x={x_of(scale, least)}
          y={top}
          width={x_of(scale, most) - x_of(scale, least)}
          height={bottom - top}
        />
      }
      <Rungs scale={scale} current={max(history.size - 1, 0)}/>
      if round.deal.is_over() {
        <Marker
          class="worth"
          price={round.deal.worth()}
          scale={scale}
          history={history}
          label="true worth"
        />
      } else {
        guess = round.advised_guess(round.player)
        <Marker class="guess" price={guess} scale={scale} history={history} label="your guess"/>
      }
      <polyline
        points={
          List.filled_by(history.size, i => "{x_of(scale, history[i].1.price)},{y_of(i)}").join(" ")
        }
      />
      for rung, (side, offer) in history key rung {
        <OfferTag
          offer={offer}
          x={x_of(scale, offer.price)}
          rung={rung}
          is_by_player={side == round.player}
        />
      }
      if draft is some(price) and round.is_turn_of(round.player) and history.size < max_offers {
        <g class="draft" transform="translate({x_of(scale, price)} {y_of(history.size)})">
          <Tag price={price}/>
        </g>
      }
    </svg>
  </figure>
}

view Rungs(scale: Scale, current: Int) {
  <text class="heading" x="0" y={top - 8}>"Bonus"</text>
  for rung in 0..max_offers {
    <g class="rung" class.passed={rung < current} class.current={rung == current}>
      <text x="26" y={y_of(rung) + 4}>"{bonus_after(rung + 1)}"</text>
      <path d="M36 {y_of(rung)}H420"/>
    </g>
  }
  for tick in scale.ticks() {
    <text class="tick" x={x_of(scale, tick)} y={bottom + 14}>"{tick}"</text>
  }
}

view Marker(price: Int, scale: Scale, history: List<(Side, Offer)>, label: Str, ...g) {
  <g style.translate="{x_of(scale, price)}px" ...>
    <path d={line_at(price, scale, history)}/>
    <text y={top - 8}>{label}</text>
  </g>
}

view Tag(price: Price) {
  <rect x="-21" y="-10" width="42" height="20" rx="10"/>
  <text class="price" y="4.5">"{price}"</text>
}

view OfferTag(offer: Offer, x: F64, rung: Int, is_by_player: Bool) {
  is_on_left = is_label_on_left(x, rung)

  <g class="offer" class.player={is_by_player} transform="translate({x} {y_of(rung)})">
    <Tag price={offer.price}/>
    <text
      class="offer-label"
      class.on-left={is_on_left}
      x={if is_on_left { -label_offset } else { label_offset }}
      y="4"
    >
      {label_of(offer)}
    </text>
  </g>
}
