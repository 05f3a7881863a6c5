test "names are trimmed, and otherwise kept as they were typed" {
  expect Friends.named(" Ana\u{a0}", "\tB  en ") == Friends { first: "Ana", second: "B  en" }
  expect Friends.named("<b>Zoë</b>", "W".repeat(12)).first == "<b>Zoë</b>"
}

test "a name has 1 to 12 characters" {
  expect Friends.named("A", "Bartholomeww").second == "Bartholomeww"
  expect Friends.named("Ana", "Bartholomewww") fails NameProblem.too_long(:second)
  expect Friends.named("", "Ben") fails NameProblem.blank(:first)
  expect Friends.named("Ana", " \u{3000} ") fails NameProblem.blank(:second)
}

test "an accented letter or an emoji is one character" {
  letter = each("ë", "e\u{308}", "👍🏽", "🇵🇹")
  expect Friends.named(letter.repeat(12), "Ben").first == letter.repeat(12)
  expect Friends.named(letter.repeat(13), "Ben") fails NameProblem.too_long(:first)
}

test "the names have to differ, if only by case" {
  expect Friends.named(" Ana ", "Ana") fails NameProblem.same
  expect Friends.named("Zoë", "Zoe\u{308}") fails NameProblem.same
  expect Friends.named("Ana", "ana").swapped() == Friends { first: "ana", second: "Ana" }
}
