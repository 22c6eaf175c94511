import ./tokens { tokens_of }

fn meanings(line: Str) -> List<Text> {
  read_legend(tokens_of(line)).map(mark => "{mark.symbol}={mark.meaning}")
}

test "a line may explain several symbols" {
  expect meanings("* spicy  ** very spicy (V) vegan") == ["*=Spicy", "**=Very spicy", "V=Vegan"]
  expect meanings("Key: v = vegetarian, GF - no gluten") == ["v=Vegetarian", "GF=No gluten"]
  expect meanings("† means nuts, eggs") == ["†=Nuts, eggs"]
}

test "other lines explain nothing" {
  expect ["Larb* with lime", "*", "* † Larb", ""].all(line => meanings(line).is_empty())
}

test "a long meaning starts out as a footnote" {
  marks = read_legend(tokens_of("* hot † may be served raw or undercooked"))
  expect marks.map(mark => mark.showing) == [:label, :footnote]
}
