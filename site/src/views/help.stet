// The rules, in a dialog.
import widgets/dialog
import ../rules/deal { cost_of_delay, full_bonus, max_offers }

pub view Help(on.close) {
  <dialog.Dialog class="help paper light" aria-label="How to play" on.close={on.close()}>
    <h2 tabindex="-1" autofocus>"How to play"</h2>
    <ol>
      <li>
        <b>"Six cards make the worth. "</b>
        "Each is 20, 60, 100, 140 or 180, with equal chances. You see three, and your rival sees"
        " the other three."
      </li>
      <li>
        <b>"Take turns naming a price. "</b>
        "With each offer you may turn over one of your cards. A seller wants to show high ones,"
        " and a buyer low ones."
      </li>
      <li>
        <b>"Silence is heard. "</b>
        "Each side supposes that the other leads with their best card, and that a silence hides"
        " bad ones. The warier your rival, the more yours will cost you, until even a flaw is"
        " worth showing."
      </li>
      <li>
        <b>"Delay costs you both. "</b>
        "The bonus starts at {full_bonus}, and each counteroffer takes {cost_of_delay} off it. There"
        " are {max_offers} offers at most, and walking away forfeits it all."
      </li>
      <li>
        <b>"Beat the worth. "</b>
        "You each get half the bonus. The seller also gains whatever the price is above the worth,"
        " and the buyer loses it. Below the worth, it's the other way round."
      </li>
    </ol>
    <p>
      "Your guess counts only cards and silences, so watch your rival's prices too. A buyer who"
      " bids high knows something good. “Deals so far”, in the top bar, shows how the score came"
      " about."
    </p>
    <p class="friends">
      <b>"Playing a friend. "</b>
      "Pass one screen between you. A cover comes before each turn, and both of you may read it."
      " Press your own name to see your cards, while your friend looks away. Your offer covers"
      " them again, and you read each deal's account together. The page never moves for anyone,"
      " and its guesses are fully wary for both."
    </p>
    <button class="primary" on.click={on.close()}>"Got it"</button>
  </dialog.Dialog>
}
