// Wording that several views share.
import ../rules/rival { Rival }

pub table name_of(rival: Rival) -> Str {
  :tobias => "Tobias"
  :soraya => "Soraya"
  :ilyas  => "Ilyas"
}

// Gains are written with their sign, and with a true minus.
pub fn signed(amount: Int) -> Text {
  if amount > 0 { "+{amount}" } else if amount < 0 { "−{-amount}" } else { "0" }
}
