expect diamond(0, 0, 3, 3).path(8)
  == "M-1.00 -3h2.00v2.00h2.00v2.00h-2.00v2.00h-2.00v-2.00h-2.00v-2.00h2.00v-2.00z"

test "a market's eight rugs all have different names" (market: u16) {
  expect Set.of(List.filled_by(8, i => Design.of(market, i + 1).title())).size == 8
}
