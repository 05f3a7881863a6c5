// How a deal came out, once all six cards have been turned over.
import ../rules/cards { Side }
import ../rules/game { wariness_after }
import ../rules/round { Round }
import ./focus { focus_after_dialogs }
import ./gain { Gain }
import ./parts { PartList, PartTable }
import ./words { Names }

fn headline(round: Round, names: Names) -> Text {
  deal = round.deal
  if deal.stage == :sold and deal.price() is some(price) {
    sale: Text = if names.are_shared() {
      "{names.at(round, :seller)} sold to {names.at(round, :buyer)}"
    } else if round.player == :seller {
      "Sold"
    } else {
      "Bought"
    }

    return "{sale} for {price}. It was worth {deal.worth()}."
  }

  "{names.at(round, deal.turn())} walked away. It was worth {deal.worth()}."
}

fn secrets(round: Round, holder: Side, names: Names) -> Text {
  name = names.at(round, holder)
  hidden = round.deal.trader(holder).face_down()
  if hidden.is_empty() { return "{name} hid nothing." }
  listed = hidden.map(card => "{card.title().lower_ascii()} ({card.value()})").join(", ")
  "{name} hid: {listed}."
}

fn lesson(round: Round, name: Str) -> Text {
  change = wariness_after(round) - round.wariness_toward(round.player)
  if change > 0 {
    "{name} has seen what you hid, and will be warier of your silence."
  } else if change < 0 {
    direction = if round.player == :seller { "low" } else { "high" }
    "{name} guessed too {direction} at your cards, and will trust your silence more."
  } else {
    ""
  }
}

pub view Settlement(round: Round, names: Names, is_last: Bool, on.next) {
  name = names.opponent

  task bring_into_view {
    await focus_after_dialogs("outcome")
    Window.scroll_into_view("settlement")
  }

  <div id="settlement" class="settlement">
    <hgroup role="status">
      // The heading takes the focus, so that a key that was meant for haggling presses nothing.
      <h3 id="outcome" tabindex="-1" autofocus>{headline(round, names)}</h3>
      if names.are_shared() {
        <p class="secrets">{secrets(round, round.player, names)}</p>
      }
      <p class="secrets">{secrets(round, round.opponent(), names)}</p>
    </hgroup>
    if round.deal.stage != :sold {
      <p>
        "With no sale, the bonus is lost to {if names.are_shared() { "both" } else { "you both" }}."
      </p>
    } else if names.are_shared() {
      <PartTable round={round} names={names}/>
    } else {
      <PartList round={round} names={names}/>
    }
    <p class="split">
      <span>"{names.subject()} " <Gain amount={round.deal.gain(round.player)}/></span>
      " and "
      <span>"{name} " <Gain amount={round.deal.gain(round.opponent())}/></span>
      " make "
      <span>"the bonus " <b>"{round.deal.bonus()}"</b></span>
    </p>
    if not is_last and round.temper is not none { <p class="lesson">{lesson(round, name)}</p> }
    // The second half of a double click on "Walk away" lands here, and mustn't take the focus.
    <button id="next" class="primary" on.mousedown={event.prevent_default()} on.click={on.next()}>
      if is_last { "Open the ledger" } else { "Next rug" }
    </button>
  </div>
}
