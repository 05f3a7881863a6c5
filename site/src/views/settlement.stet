// How a deal came out, once all six cards have been turned over.
import ../rules/cards { Side }
import ../rules/game { wariness_after }
import ../rules/round { Round }
import ./focus { focus_after_dialogs }
import ./gain { Gain }
import ./parts { PartList, PartTable }
import ./words { Names }

// `sale` says who sold or bought, if the rug was sold.
fn headline(round: Round, names: Names, sale: Str) -> Text {
  deal = round.deal
  if deal.stage == :sold and deal.price() is some(price) {
    "{sale} for {price}. It was worth {deal.worth()}."
  } else {
    "{names.at(round, deal.turn())} walked away. It was worth {deal.worth()}."
  }
}

fn secrets(round: Round, holder: Side, names: Names) -> Text {
  name = names.at(round, holder)
  hidden = round.deal.trader(holder).face_down()
  if hidden.is_empty() { return "{name} hid nothing." }
  listed = hidden.map(card => "{card.title().lower_ascii()} ({card.value()})").join(", ")
  "{name} hid: {listed}."
}

fn lesson(round: Round, name: Str) -> Text {
  change = wariness_after(round) - round.wariness_toward(round.player)
  if change > 0 {
    "{name} has seen what you hid, and will be warier of your silence."
  } else if change < 0 {
    direction = if round.player == :seller { "low" } else { "high" }
    "{name} guessed too {direction} at your cards, and will trust your silence more."
  } else {
    ""
  }
}

pub view RivalsSettlement(round: Round, names: Names, is_last: Bool, on.next) {
  sale = if round.player == :seller { "Sold" } else { "Bought" }

  <Settlement is_last={is_last} on.next={on.next()}>
    <Heading text={headline(round, names, sale)}>
      <p class="secrets">{secrets(round, round.opponent(), names)}</p>
    </Heading>
    if round.deal.stage == :sold {
      <PartList round={round} names={names}/>
    } else {
      <p>"With no sale, the bonus is lost to you both."</p>
    }
    <Split round={round} names={names}/>
    if not is_last { <p class="lesson">{lesson(round, names.opponent())}</p> }
  </Settlement>
}

pub view FriendsSettlement(round: Round, names: Names, is_last: Bool, on.next) {
  sale = "{names.at(round, :seller)} sold to {names.at(round, :buyer)}"

  <Settlement is_last={is_last} on.next={on.next()}>
    <Heading text={headline(round, names, sale)}>
      <p class="secrets">{secrets(round, round.player, names)}</p>
      <p class="secrets">{secrets(round, round.opponent(), names)}</p>
    </Heading>
    if round.deal.stage == :sold {
      <PartTable round={round} names={names}/>
    } else {
      <p>"With no sale, the bonus is lost to both."</p>
    }
    <Split round={round} names={names}/>
  </Settlement>
}

view Settlement(is_last: Bool, children: view(), on.next) {
  task bring_into_view {
    await focus_after_dialogs("outcome")
    Window.scroll_into_view("settlement")
  }

  <div id="settlement" class="settlement">
    children()
    // The second half of a double click on "Walk away" lands here, and mustn't take the focus.
    <button id="next" class="primary" on.mousedown={event.prevent_default()} on.click={on.next()}>
      if is_last { "Open the ledger" } else { "Next rug" }
    </button>
  </div>
}

view Heading(text: Str, children: view()) {
  <hgroup role="status">
    // The heading takes the focus, so that a key that was meant for haggling presses nothing.
    <h3 id="outcome" tabindex="-1" autofocus>{text}</h3>
    children()
  </hgroup>
}

view Split(round: Round, names: Names) {
  <p class="split">
    <span>"{names.subject()} " <Gain amount={round.deal.gain(round.player)}/></span>
    " and "
    <span>"{names.opponent()} " <Gain amount={round.deal.gain(round.opponent())}/></span>
    " make "
    <span>"the bonus " <b>"{round.deal.bonus()}"</b></span>
  </p>
}
