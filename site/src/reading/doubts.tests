// Which prices are in doubt, and so hold their dishes.
import ../draft { Correction }
import ../helpers { listed, pick, read, shown, typed, verdict_under_shared_price, verdicts }

test "a dish with a price of its own isn't sold at its section's" {
  menu = """
    CURRIES - all 14
    Green Curry
    Beef Curry 16 GF
    Lamb Curry\t19 with potato
    Goat Curry 21 spicy
    Tofu Curry 1O
    Crab Curry - Market
    """
  expect verdicts(typed(menu)) == [
    "Green Curry 14", "Beef Curry 16", "Lamb Curry held", "Goat Curry 21 spicy held",
    "Tofu Curry 1O held", "Crab Curry held",
  ]
}

const after_prices: List<Text> = [
  "", " GF", " V", " V, GF", "*", " (V)", " each", " with rice", " spicy", " - with rice",
  ", with rice", " (with rice)",
]

test "a dish is sold at the price on its line, or else it's held" (picks: [u8; 4]) {
  name = pick(["Duck", "Roast Duck", "Duck*", "Duck (V)", "Duck (2 pcs)", "DUCK"], picks[0])
  lead = pick([" ", "  ", "\t", " ..... ", " from "], picks[1])
  (price, meant) = [
    ("18", "18"), ("18.50", "18.50"), ("$18", "18"), ("MP", "MP"), ("1O", "held"), ("AQ", "held"),
  ][picks[2] % 6]
  line = "{name}{lead}{price}{pick(after_prices, picks[3])}"
  expect [meant, "held"].has(verdict_under_shared_price(line))
}

test "the price of a side that ends a description isn't the dish's, where the section has one" {
  curries = "Lotus\n\nCURRIES - all $14\nGreen Curry\ncoconut milk, with brown rice $2"
  expect verdicts(typed("{curries}\nRed Curry\ncoconut milk, basil ..... 16"))
    == ["Green Curry held", "Red Curry 16"]
  expect shown("Lotus\n\nPIZZA\nHawaiian\nham, pineapple, tomato 18")[1]
    == "Hawaiian, 18 - ham, pineapple, tomato"
}

// Each has a price of 14 for the dish that goes at the _.
const shared_prices: List<Text> = [
  "CURRIES - all $14\n_",
  "CURRIES\nAll 14\nRed Curry\n_",
  "CURRIES\nRed Curry\n_\nAll curries 14",
]

test "a dish whose only price ends its description is held, until that's typed or erased" (
  picks: [u8; 5],
) {
  words = pick(["coconut milk, with brown rice", "  With rice", "basil, rice is"], picks[0])
  price = pick(["$2", "2", "2.50", "$2.", "2/3", "($2)", "$2 each", "2 (V)", "sm 2 lg 3"], picks[1])
  description = "{words}{pick([" ", " - ", "\t"], picks[2])}{price}"
  above = pick(["", "  mild,\n"], picks[3])
  section = pick(shared_prices, picks[4]).replace("_", "Green Curry\n{above}{description}")
  var draft = typed("Lotus\n\n{section}")
  expect verdicts(draft).last() == "Green Curry held"

  entry = draft.outline().entries.last() else panic("it's the last dish")
  expect entry.fields.description == "{above} {description}".words().list().join(" ")
  draft.correct(Correction { spot: entry.spot, field: :price, was: entry.fields.price, now: "" })
  expect verdicts(draft).last() == "Green Curry 14"
  now = if entry.fields.sizes == "" and price != "2/3" { "2" } else { "2/3" }
  draft.correct(Correction { spot: entry.spot, field: :price, was: entry.fields.price, now })
  expect verdicts(draft).last() == "Green Curry {if price == "2/3" { "held" } else { now }}"
}

test "a dish is still sold at a price that has a dotted line or a line of its own" {
  lines = each("basil ..... 16", "basil . . . $16 (V)", "basil\n16", "basil...($16)", "  $16 each")
  section = each(shared_prices).replace("_", "Green Curry\n{lines}")
  expect verdicts(typed("Lotus\n\n{section}")).last() == "Green Curry 16"
}

test "a long line with a price after its name is held, and isn't the description of the dish above" {
  menu = """
    Lotus

    CURRIES - all $14
    Green Curry
    coconut milk, with brown rice $2
    Red Curry
    coconut milk, basil ..... 16
    Duck Curry 18 with pineapple
    Yellow Curry
    Comes with 2 sides and a drink
    """
  expect verdicts(typed(menu))
    == ["Green Curry held", "Red Curry 16", "Duck Curry 18 with pineapple held", "Yellow Curry 14"]
  expect listed(menu)
    == ["Red Curry, 16 - coconut milk, basil", "Yellow Curry, 14 - Comes with 2 sides and a drink"]
}

// The _ is at each kind of place under a shared price.
const among_curries: List<Text> = [
  "CURRIES - all 14\n_\nGreen Curry",
  "CURRIES - all 14\nGreen Curry\n_",
  "CURRIES $14\n_\nGreen Curry",
  "CURRIES $14\nGreen Curry\n_",
  "CURRIES - all 14\nGreen Curry\n  _",
  "CURRIES\nAll 14\nGreen Curry\n\n_",
  "CURRIES - all 14\nGreen Curry\n_\nRed Curry ..... 16",
]

test "a name and then a number is held, wherever it is under a shared price and whatever follows" (
  picks: [u8; 3],
) {
  name = pick(["Duck Curry", "Roast Duck Curry*", "DUCK CURRY", "Salt & Pepper Duck (V)"], picks[0])
  rest = pick(
    [
      " 18 with pineapple",
      " 18 with pineapple, basil and 2 kinds of rice.",
      " 18 With Pineapple",
      " 18 comes with rice and a small salad",
      " 18 boneless, in a red sauce",
      " 18 in red sauce",
      " 18/22 with pineapple and basil",
      " - 18 with pineapple",
    ],
    picks[1],
  )
  section = pick(among_curries, picks[2])
  menu = "Lotus\n\n{section.replace("_", "{name}{rest}")}"
  expect verdicts(typed(menu)).count(verdict => verdict.ends_with(" held")) == 1
  expect listed(menu).join("; ")
    == "Green Curry, 14{if section.contains("Red") { "; Red Curry, 16" } else { "" }}"
}

test "with no shared price, such a line is still a description" {
  expect shown("Lotus\n\nGRILL\nBurger ... 12\nAged Cheddar 12 month, on a toasted bun")[1..]
    == ["Burger, 12 - Aged Cheddar 12 month, on a toasted bun"]
}

test "each kind of doubt is written in the price field as saved corrections expect it" {
  (lines, doubt, price) = each(
    ("Duck ..... 12.5O", Doubt.garbled, "12.5O"),
    ("Duck ..... 3    Tea ..... 2.50", Doubt.garbled, "3 Tea 2.50"),
    ("Duck ..... 9\n  add ham 1/1.5O", Doubt.garbled, "1/1.5O"),
    ("Duck $3 extra per order", Doubt.surcharge, "$3 extra"),
    ("All 12\nDuck", Doubt.disputed, "14 or 12"),
    ("Duck ..... $12 with shrimp $15", Doubt.rivaled, "12?"),
    ("Duck 18 with rice", Doubt.hidden, "18?"),
    ("Duck\n  with brown rice $2.50", Doubt.loose, "2.50?"),
  )
  (outline, menu) = read(typed("Lotus\n\nMAINS - all 14\n{lines}"))
  [entry] = outline.entries.filter(it => it.fields.doubt is not none)[..] else panic("there's one")
  expect entry.fields.doubt == doubt and entry.fields.price == price
  expect menu.items().filter(it => it.asking is :unreadable).map(it => it.spot) == [entry.spot]
}

test "a description that goes on after a loose price is whole, or has just that taken out" {
  (heading, meant) =
    each(("MAINS - all 14", "mild, with rice $2, and lime"), ("MAINS", "mild, with rice, and lime"))
  menu = "Lotus\n\n{heading}\nDuck\n  mild,\n  with rice $2,\n  and lime"
  expect typed(menu).outline().entries[1].fields.description == meant
}
