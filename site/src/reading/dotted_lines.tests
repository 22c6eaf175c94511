// What a dish costs when a dotted line leads straight to its price.
import ../draft { Correction }
import ../helpers { listed, pick, typed, verdicts }

test "the price at the end of a dotted line isn't passed over" {
  menu = """
    Lotus

    MAINS
    Pad Thai ..... $12 with shrimp $15
    Larb ..... $12 Green Curry ..... $14
    Pho ..... $12, add shrimp $3
    Soup ..... small $6 large $9
    Fish ..... $12 serves 2
    Wings ..... 6 pcs $8
    """
  expect verdicts(typed(menu))[..2] == ["Pad Thai held", "Larb held"]
  expect listed(menu) == [
    "Pho, 12",
    "Add shrimp, 3",
    "Soup, Small 6, Large 9",
    "Fish, 12 - serves 2",
    "Wings, 6 pcs 8",
  ]
}

// The _ is a dotted line and all that follows it.
const places: List<Text> = [
  "MAINS\nPad Thai _",
  "MAINS - all 7\nRice\nPad Thai* - rice noodles _",
  "MAINS\nRice ... 7\nPad Thai\n  rice noodles _",
  "MAINS\nRice ... 7\nPad Thai\n_",
  "MAINS\nRice ... 7\n\nCURRIES _\nGreen Curry\nRed Curry",
]

// No later number has the figures 12.
const dotted_prices: List<Text> = ["12", "$12", "12.50", "12,50 €", "$12pp", "12.5O"]

const later_words: List<Text> = [
  " with", " shrimp", " Green Curry", " pp", " large", " or", " each", ",", " -", " (", ")",
  " .....", "  ", "*", " 15", " 15", " $15", " $15", " 15.50", " 2", " sm 3 lg 4",
]

type Picks = List<u8> where it.size <= 5

test "whatever follows a dotted line's price, the dish is sold at that or else is held" (
  price: u8,
  later: Picks,
) {
  words = later.map(number => pick(later_words, number)).join("")
  line = "..... {pick(dotted_prices, price)}{words}"
  for place in places {
    verdict = verdicts(typed("Lotus\n\n{place.replace("_", line)}")).last() else "none"
    cost = verdict.cut_last(' ').1 else panic("there's a dish")
    expect cost == "held" or cost.starts_with("12")
  }
}

fn verdict_on(line: Str) -> Text { verdicts(typed("Lotus\n\nMAINS - all 7\nRice\n{line}"))[1] }

test "another price on the line holds the dish, wherever it is" {
  line = each(
    "Larb ..... 12 with shrimp _",
    "Larb ..... 12 or _ with shrimp",
    "Larb ..... 12 (_ at dinner)",
    "Larb ..... 12, bacon _ extra",
    "Larb ..... MP with shrimp _",
    "Larb ..... 12.50 lb or whole _",
    "Larb (_ at dinner) ..... 12",
  )
  expect verdict_on(line.replace("_", each("$15", "15.50"))) == "Larb held"
}

test "a price that can't be read holds its dish, whatever else is on the line" {
  expect verdict_on("Larb ..... $12pp {each("15 with 15", "..... with rice noodles")}")
    == "Larb held"
  expect verdict_on("Larb $9 ..... 12.5O") == "Larb held"
}

test "a dish that's held in this way has its words once its price is typed" {
  var draft = typed("Lotus\n\nMAINS\nPad Thai† ..... $12 with shrimp $15")
  entry = draft.outline().entries[1]
  draft.correct(Correction { spot: entry.spot, field: :price, was: entry.fields.price, now: "12" })
  expect verdicts(draft) == ["Pad Thai 12"]
  expect (entry.fields.symbols, entry.fields.description) == ("†", "with shrimp $15")
}

test "a count, a measure, a size's price or an extra's doesn't hold it" {
  line = each(
    "Larb ..... 12 with 2 sides",
    "Larb ..... $12 table of 4",
    "Larb ..... 12 (0,75 l)",
    "Larb ..... 12 - 0.25 lb patty",
    "Larb ..... 12 until 11.30 am",
    "Larb ..... 3 for $12",
    "Larb ..... 8 oz of pork $12",
    "Larb ..... 1/2 lb $12",
    "Larb ..... 0,75 l 12",
    "Larb ..... 1.5 lb $12",
    "Larb ..... 5.2% $12",
    "Larb ..... $12 with rice, add egg $2",
    "Larb ..... $12 with rice (egg +2)",
    "1.10 Larb ..... 12",
  )
  expect verdict_on(line).ends_with("Larb 12")
  expect verdict_on(each("Larb ..... 9 cup 12 bowl", "Larb sm ..... 9 lg ..... 12")) == "Larb 9/12"
}

test "which other numbers on a dotted line hold its dish is only a guess" {
  menu = """
    Lotus

    MAINS
    Crab ..... 12 lb or whole $30
    Larb ..... 12 (15 with shrimp)
    Clams ..... 12 (0.50 kg)
    Plate ..... 3 tacos $10
    Burger (was $15) ..... 12
    """
  expect listed(menu)
    == ["Crab, 30 - 12 lb or whole", "Larb, 12 - 15 with shrimp", "Clams, 12 - 0.50 kg"]
  expect verdicts(typed(menu))[3..] == ["Plate held", "Burger held"]
}
