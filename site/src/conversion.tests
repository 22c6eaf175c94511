import ./draft { Correction }
import ./reading/prices { typed_prices }
import ./rules/menu { Spot }
import ./rules/quote { judge }

const sample: Str = embed "sample.txt"

fn read(draft: Draft) -> (Outline, Menu) {
  scans = scan(draft.lines)
  outline = outline_of(scans, roles_of(scans, draft.roles))
  (outline, menu_of(outline, draft))
}

fn typed(text: Str) -> Draft {
  var draft = Draft {}
  draft.retype(text)
  draft
}

fn verdicts(draft: Draft) -> List<Text> {
  read(draft).1.sections.flat_map(section => section.dishes.map(dish => {
    cost = match judge(dish.item, section.heading) {
      :quoted(quote) => typed_prices(quote.prices)
      :held(_) => "held"
    }

    "{dish.item.name} {cost}"
  }))
}

test "every dish in the sample has the price that was meant, or is held" {
  expect verdicts(typed(sample)) == [
    "Fresh Rolls 7",
    "Chicken Satay 9.50",
    "Crispy Tofu 6.50",
    "Tom Yum 6/10",
    "Tom Kha 6.50/11",
    "Wonton Soup held",
    "Green Curry 14.50",
    "Massaman 14.50",
    "Roast Duck Curry 18",
    "Pad Thai 9/13",
    "Drunken Noodles 9.50/13.50",
    "Crab Fried Noodles held",
    "Crying Tiger Steak 22",
    "Whole Snapper MP",
    "Thai Iced Tea 3.50/5",
    "Young Coconut 4",
  ]
}

test "the key has the symbols that were explained, and then those that weren't" {
  (outline, menu) = read(typed(sample))
  expect typed_legend(outline, menu).map(mark => "{mark.symbol} {mark.meaning}")
    == ["* Spicy", "** Very spicy", "† Contains peanuts", "V Vegan", "GF Gluten free", "^ "]
}

test "a corrected price is the dish's own, and an erased one gives way to the section's" {
  var draft = typed("TACOS all 3\nCarnitas\nFish ... 5")
  draft.correct(Correction { spot: Spot { line: 2 }, field: :price, was: "", now: "4" })
  draft.correct(Correction { spot: Spot { line: 3 }, field: :price, was: "5", now: "" })
  expect verdicts(draft) == ["Carnitas 4", "Fish 3"]
}

const prose: List<Text> = [
  "vegan", "gluten free", "spicy", "(V)", "*", "GF", "🌶️", "and", ",", "vegetarian",
]

test "nothing in a description becomes a dish's symbol" (picks: List<u8>) {
  words = picks.map(pick => prose[pick % prose.size]).join(" ")
  text = "SOUPS\nLarb - herbs {words} ... 9\nTom Yum ... 5\n  herbs {words}\n\n(V) = vegan"
  expect read(typed(text)).1.sections[0].dishes.map(dish => dish.item.symbols.size) == [0, 0]
}
