// Each side's three cards, with what the other side guesses about those that are face down.
import icons { Icon }
import ../rules/cards { Card, Side }
import ../rules/round { Round }
import ./card_face { Back, Front }
import ./speaker { Nameplate }
import ./words { Names }

// A hand that's only looked at: the one across the table, or either one in two friends' account.
// `label` goes before the guess at a card that wasn't shown.
pub view LaidHand(round: Round, holder: Side, names: Names, label: Str) {
  trader = round.deal.trader(holder)

  <ul
    class="hand"
    class.opponent={holder != round.player}
    aria-label="{names.at(round, holder)}'s cards"
  >
    for i, card in trader.hand key i {
      <li style.--turn-delay="{if round.deal.is_over() { i * 200 } else { 0 }}ms">
        if trader.has_shown(card) or round.deal.is_over() {
          <Front card={card}/>
        } else {
          <Back aspect={card.aspect}/>
        }
        <Caption round={round} holder={holder} card={card} label={label}/>
      </li>
    }
  </ul>
}

pub view OwnHand(round: Round, picked: Card?, on.pick: Card?) {
  <ul class="hand player" aria-label="Your cards">
    for i, card in round.deal.trader(round.player).hand key i {
      is_picked = picked == card
      <li>
        <button
          type="button"
          class="plain"
          class.shown={round.deal.trader(round.player).has_shown(card)}
          aria-label="Show {card.title()}, worth {card.value()}"
          aria-pressed={is_picked}
          disabled={not round.can_show(card)}
          on.click={on.pick(if is_picked { none } else { card })}
        >
          <Front card={card}/>
        </button>
        if is_picked {
          <small class="caption picked">"To be shown"</small>
        } else {
          <Caption round={round} holder={round.player} card={card} label="Their guess"/>
        }
      </li>
    }
  </ul>
}

view Caption(round: Round, holder: Side, card: Card, label: Str) {
  guess = round.reading_of(holder).card_guess(round.wariness_toward(holder))

  if round.deal.trader(holder).has_shown(card) {
    <small class="caption face-up"><Icon name={icons.eye}/>"Shown"</small>
  } else {
    <small class="caption">"{label}: " <b key={guess}>"{guess}"</b></small>
  }
}

// Says what the opponent makes of the player's hand, and what the next offer would do to that.
pub view Impression(round: Round, name: Str, picked: Card?) {
  now = round.guess_at(round.player)
  next = round.seat().own_hand_after(picked).hand_guess(round.wariness_toward(round.player))
  change = round.player.benefit(next - now)

  <div class="impression">
    <h2>"Your cards add up to {round.value_held_by(round.player)}"</h2>
    if round.deal.is_over() {
      <p>"{name} took them for {now}."</p>
    } else if not round.deal.trader(round.player).hand.any(card => round.can_show(card)) {
      <p>"{name} takes them for {now}."</p>
    } else {
      <p>
        "{name} takes them for {now}. "
        if picked is some(card) { "Show “{card.title()}”" } else { "Say nothing" }
        if change == 0 { ", and that stays at " } else { ", and that becomes " }
        <b class.better={change > 0} class.worse={change < 0}>"{next}"</b>
        "."
      </p>
      <p class="tip">
        "Pick a card to show with your offer. "
        if round.player == :seller { "You're selling, so high" } else { "You're buying, so low" }
        " cards help your price."
      </p>
    }
  </div>
}

// Says what a friend's hand came to, and what the other took it for.
pub view Reckoning(round: Round, holder: Side, names: Names) {
  <div class="impression">
    <Nameplate name={names.at(round, holder)} side={holder} is_player={holder == round.player}/>
    <p>
      "These add up to {round.value_held_by(holder)}. "
      "{names.at(round, holder.other())} took them for {round.guess_at(holder)}."
    </p>
  </div>
}
