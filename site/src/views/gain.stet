// An amount that was won or lost, with its sign and its color.
import ./words { signed }

pub view Gain(amount: Int) {
  <b class="number" class.gain={amount > 0} class.loss={amount < 0}>{signed(amount)}</b>
}
