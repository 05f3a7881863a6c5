// Wording that several views share.
import ../rules/rival { Rival }

pub table name_of(rival: Rival) -> Str {
  :tobias => "Tobias"
  :soraya => "Soraya"
  :ilyas  => "Ilyas"
}
