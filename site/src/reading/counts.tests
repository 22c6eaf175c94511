import ../helpers { kept_with_all, read, shown, typed, verdict_under_shared_price, verdicts }

test "how many come in an order isn't a price" {
  menu = """
    Lotus

    TACOS (3 per order) $12
    Carnitas
    Pollo
    Fish Tacos (2 per order)

    DUMPLINGS (6 per order)
    Pork ..... $8
    Fries ..... 4 per order
    """
  expect shown(menu) == [
    "# TACOS - 3 per order",
    "Carnitas, 12",
    "Pollo, 12",
    "Fish Tacos, 12 - 2 per order",
    "# DUMPLINGS - 6 per order",
    "Pork, 8",
    "Fries, 4 - per order",
  ]
  expect kept_with_all(menu)
    == menu.replace("$12", "$12.95").replace("$8", "$8.50").replace("4 per", "4.50 per")
}

test "nor is how few or how many can be ordered" {
  menu = "Lotus\n\nSET MEALS\nBanquet ..... $25 pp (min 2)\nPizza ..... $12\nAdd any 2 toppings $3"
  expect shown(menu)
    == ["# SET MEALS", "Banquet, 25 - pp (min 2)", "Pizza, 12", "+ Add any 2 toppings, 3"]
  expect kept_with_all(menu)
    == menu.replace("$25", "$26.50").replace("$12", "$12.95").replace("$3", "$3.50")
}

const counts: List<Text> = [
  "(@ per order)", "[@ Per Order]", "(about @ per order)", "(corn, @ per order)", "(min @)",
  "(Min. @)", "min @", "minimum @", "any @", "ANY @", "min @ people",
]

// The _ is a count with its words.
const places: List<Text> = [
  "Tacos _",
  "Tacos _ $15",
  "Tacos _ ..... 15",
  "Tacos $15 _",
  "Tacos ..... 15 _",
  "Tacos ..... $15 pp _",
  "Tacos - _ - 15",
  "Tacos ..... 15\n  _",
  "Tacos\n  served _",
  "add wontons _ $5",
  "add wontons $5 _",
  "add wontons $5 _, egg 10",
  "wontons _ +5",
  "Soup ..... 15 (add wontons _ 5)",
  "\nTACOS _ $15\nPollo\nCarnitas",
  "\nTACOS $15 _\nPollo\nCarnitas",
  "\nTACOS _\nPollo ..... 15",
  "\nTACOS\nAll $15, _\nPollo",
]

test "a line with a count is read as it would be with the number in words" {
  set_time_limit(120s)
  lines = each(places).replace("_", each(counts))
  menu = "Lotus\n\nMAINS - all 10\nRice\n{lines}"
  (figures, words) = (typed(menu.replace("@", "3")), typed(menu.replace("@", "Three")))
  expect read(figures).1.items().map(it => (it.spot, it.asking))
    == read(words).1.items().map(it => (it.spot, it.asking))
  expect read(figures).1.wording().any(text => text.contains("3"))
  expect figures.outline().entries.all(it => it.fields.amounts.all(amount => amount.text != "3"))
}

test "with a sign, with cents or after a dotted line, it's still a price" {
  (line, meant) = each(
    ("Fries ($4 per order)", "Fries 4"),
    ("Fries (4.50 per order)", "Fries 4.50"),
    ("Fries 4 per order", "Fries 4"),
    ("Fries (hot) 4 per order", "Fries 4"),
    ("Table Minimum ..... 20", "Table Minimum 20"),
    ("Pick Any\t20", "Pick Any 20"),
    ("Tacos any 3 for 20", "Tacos any 3 for 20 held"),
  )
  expect verdicts(typed("Lotus\n\nMAINS - all 10\nRice\n{line}"))[1] == meant
}

test "a count at the end of a dotted line isn't the dish's price" {
  menu = "WINGS - all 9\nBuffalo ... 6 pieces\nTacos ... 3 for 10\nPlatter ... 30 for 2"
  expect verdicts(typed(menu)) == ["Buffalo held", "Tacos held", "Platter 30"]
}

const dishes_with_counts: List<Text> = [
  "Wings 6 pcs", "Wings (6)", "Route 66 Burger", "2 Eggs", "Platter for 2", "Ribeye 12 oz",
  "Ribeye 12oz", "Tacos - 2 soft tortillas", "Duck with 2 sides", "Tacos 3 tortillas",
  "Market Salad", "Soup - ask your server", "Bread - gluten free",
]

test "a dish with a count and no price has its section's" {
  expect verdict_under_shared_price(each(dishes_with_counts)) == "14"
}

test "wherever a count is on a dish's line, it's never the price" {
  lead = each(" ", "\t", " ..... ", " - ", ", ")
  count = each("6 pieces", "6 pc", "6 oz", "6 inch, toasted", "6 scoops")
  (offer, meant) = each(("", "14"), (" 20", "20"), (" ..... 20", "20"), (" for $20", "20"))
  expect [meant, "held"].has(verdict_under_shared_price("Wings{lead}{count}{offer}"))
  expect ["20", "held"].has(verdict_under_shared_price("Wings{lead}6 for {each("20", "$20")}"))
}

test "a line with a count, or one that's no dish, holds nothing under a shared price" {
  line = each(
    "Comes With 1 side and a small drink",
    "Two Skewers 6 oz each, with rice and salad",
    "Fish Tacos 3 tortillas with slaw and lime",
    "Fish Tacos - 2 soft tortillas",
    "Serves 2 hungry people, or more",
    "Add Chicken 3 to any of these",
    "\nGolden Lotus 418 Alder Street, by the park",
  )
  menu = "Lotus\n\nCURRIES - all 14\nGreen Curry\n{line}"
  expect verdicts(typed(menu)).all(verdict => verdict.ends_with(" 14"))
}

test "a dish and an extra have their own words for a count" {
  menu = """
    Lotus

    MAINS - all $10
    Rice
    Platter serves 4
    Wings max 2
    Tacos (3 per plate)
    Soup ..... $6
      add ham $2, max 3
      add egg $1, limit 2
    Pie ..... $4
    """
  expect shown(menu) == [
    "# MAINS",
    "Rice, 10",
    "Platter serves 4, 10",
    "Wings max, 2",
    "Tacos, 3 - per plate",
    "Soup, 6",
    "  + Add ham, 2 - max 3",
    "  + Add egg, 1 - limit 2",
    "Pie, 4",
  ]
}
