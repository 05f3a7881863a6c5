// The bonus, as a stack of coins that loses one to each counteroffer.
import ../rules/deal { cost_of_delay, full_bonus }

pub view Bonus(amount: Int) {
  <figure class="bonus">
    <svg viewBox="-36 -100 72 118" aria-hidden="true">
      <ellipse class="tray" cy="5" rx="35" ry="12"/>
      for coin in 0..full_bonus / cost_of_delay {
        <g transform="translate({coin * 5 % 4 - 2} {-coin * 11 - 6})">
          <g class="coin" class.spent={coin * cost_of_delay >= amount}>
            <path d="M-23 0v8a23 8 0 0 0 46 0v-8z"/>
            <ellipse rx="23" ry="8"/>
            <ellipse rx="15" ry="4.5"/>
          </g>
        </g>
      }
    </svg>
    <figcaption><b>"{amount}"</b>" bonus to share"</figcaption>
  </figure>
}
