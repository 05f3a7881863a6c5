// Small pieces that several screens use.
import ./words { signed }

pub view Gain(amount: Int) {
  <b class="number" class.gain={amount > 0} class.loss={amount < 0}>{signed(amount)}</b>
}

// A button that ignores the second half of a double click. The game's buttons replace each other,
// so that click would land on one that the player hadn't seen yet.
pub view Button(on.press, children: view(), ...button) {
  <button type="button" on.click={if event.click_count < 2 { on.press() }} ...>
    children()
  </button>
}
