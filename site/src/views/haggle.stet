// The controls for making an offer, accepting one, or walking away.
import icons { Icon }
import ../rules/cards { Card }
import ../rules/deal { Move, Offer, Price, bonus_after, highest_price, lowest_price }
import ../rules/rival { price_step, round_price }
import ../rules/round { Round, player_wariness }
import ./gain { Gain }
import ./scale { Scale }
import ./words { signed }

const opening_margin = 80

// The price starts where the player last left it, or a little on their side of their guess.
pub fn starting_price(round: Round) -> Price {
  seat = round.seat()
  seat.own.offers.last()?.price
    else round_price(seat.guess_worth(player_wariness) + round.player.benefit(opening_margin))
}

// The field is kept as text, so that what's offered is never an earlier number than the one on
// view.
pub fn as_price(typed: Str) -> Price? { Price.of(try typed.trim().to_int()) }

// Where the slider and the steps go on from, even if what's typed can't be offered.
fn nearest_price(round: Round, typed: Str) -> Int {
  typed.trim().to_float()?.to_int_clamped(lowest_price, highest_price) else starting_price(round)
}

// Says what's wrong with offering this price, if anything is.
fn objection(round: Round, typed: Str) -> Text? {
  price = as_price(typed) else return "Name a whole price from {lowest_price} to {highest_price}."
  heard = try round.seat().price_heard()
  if round.is_turn_of(round.player) and round.player.benefit(price - heard) <= 0 {
    "You can already have {heard}, which is at least as good for you."
  } else {
    none
  }
}

pub view Haggle(
  round: Round,
  name: Str,
  picked: Card?,
  price: Text,
  on.price: Text,
  on.move: Move,
) {
  live is_waiting = not round.is_turn_of(round.player)
  live can_offer = round.seat().own.has_offer_left()
  live problem = objection(round, price)

  fn make_offer() {
    if @is_waiting or @problem is not none { return }
    if as_price(price) is some(valid) { on.move(:offer(Offer { price: valid, shown: picked })) }
  }

  <div class="haggle" tabindex="-1">
    if @can_offer {
      <PricePicker
        scale={Scale.of(round)}
        price={price}
        amount={nearest_price(round, price)}
        on.price={on.price(value)}
        on.enter={make_offer()}
      />
    }
    <p class="prompt" role="status">
      if @is_waiting {
        "{name} is thinking…"
      } else if not @can_offer {
        "That was the last offer. Take it or leave it."
      } else if @problem is some(words) {
        <span class="problem">{words}</span>
      } else if round.deal.offer_count() == 0 {
        "You open. Pick a card to show, or keep them all face down."
      } else {
        "A counteroffer shrinks the bonus to {bonus_after(round.deal.offer_count() + 1)}."
      }
    </p>
    <div class="choices">
      // These stay focusable while a rival thinks, so that a keyboard doesn't lose its place.
      if @can_offer {
        <button
          id="offer"
          class="primary choice"
          aria-disabled={@is_waiting or @problem is not none}
          on.click={make_offer()}
        >
          <OfferLabel round={round} picked={picked} price={price}/>
        </button>
      }
      if not @is_waiting and round.seat().price_heard() is some(heard) {
        <button id="accept" class="choice" on.click={on.move(:accept)}>
          <strong>"Accept {heard}"</strong>
          <small>
            "For you, about "
            <Gain amount={round.seat().gain_by_accepting(heard, player_wariness)}/>
          </small>
        </button>
      }
    </div>
    <button class="link leave" aria-disabled={@is_waiting} on.click={on.move(:walk_away)}>
      "Walk away"
    </button>
  </div>
}

view OfferLabel(round: Round, picked: Card?, price: Text) {
  verb = if round.player == :seller { "Ask" } else { "Bid" }
  manner = if picked is some(card) { "and show {card.aspect.label}" } else { "in silence" }

  if as_price(price) is some(valid) {
    <strong>"{verb} {valid} {manner}"</strong>
    if round.is_turn_of(round.player) {
      gain = round.seat().gain_by_offering(valid, player_wariness)
      <small>"If it's taken, about {signed(gain)}"</small>
    }
  } else {
    <strong>"{verb} {manner}"</strong>
  }
}

view PricePicker(scale: Scale, price: Text, amount: Int, on.price: Text, on.enter) {
  fn nudge(change: Int) { on.price("{round_price(amount + change)}") }

  <input
    type="range"
    aria-label="Slide your price"
    min={scale.low}
    max={scale.high}
    step={price_step}
    value={amount.clamp(scale.low, scale.high)}
    on.input={on.price("{value}")}
  />
  <div class="stepper">
    <label for="price">"Your price"</label>
    <button class="icon" aria-label="Lower" on.click={nudge(-price_step)}>
      <Icon name={icons.minus}/>
    </button>
    <input
      id="price"
      inputmode="numeric"
      autocomplete="off"
      value={price}
      on.input={on.price(value)}
      on.keydown.enter.prevent={if not event.repeat { on.enter() }}
    />
    <button class="icon" aria-label="Raise" on.click={nudge(price_step)}>
      <Icon name={icons.plus}/>
    </button>
  </div>
}
