fn texts(line: Str) -> Text { tokens_of(line).map(token => token.text).join("¦") }

test "every kind of dotted line is one gap" {
  for leader in ["......", " . . . . ", "…", " ……. ", "____", " ----- ", "\t...\u{a0}"] {
    expect tokens_of("Soup{leader}9")
      is [Token { text: "Soup", .. }, Token { kind: :amount(900), gap: :leader, .. }]
  }
}

test "a dotted line doesn't take a price's point, or lend it one" {
  expect texts("Rice ..... .50") == "Rice¦.50"
  expect texts("Steak.....50") == "Steak¦50"
  expect texts("Steak . . . .50") == "Steak¦50"
}

test "punctuation is cut from words, but not out of them" {
  expect texts("• Stir-fry (hot), 9/13") == "Stir-fry¦(¦hot¦)¦,¦9¦/¦13"
  expect texts("11:30 555-0142 9,50 € $ 9 egg+1") == "11:30¦555-0142¦9,50 €¦$ 9¦egg¦+1"
}

test "stars, daggers, pictures and bracketed letters are symbols" {
  kinds = tokens_of("Larb**† 🌶️🌶️ (v, GF) (6) #2 Coke®").map(token => token.kind)
  symbols = kinds.filter_map(kind => if kind is :symbols(found) { found.join("&") } else { none })
  expect symbols == ["**", "†", "🌶️🌶️", "v&GF"]
}

test "any line can be cut up" (line: Text) {
  expect tokens_of(line).all(token => token.text != "" and line.contains(token.text))
}
