import ../helpers { kept_with_all, read, shown, typed, verdicts }

test "how many come in an order isn't a price" {
  menu = """
    Lotus

    TACOS (3 per order) $12
    Carnitas
    Pollo
    Fish Tacos (2 per order)

    DUMPLINGS (6 per order)
    Pork ..... $8
    Fries ..... 4 per order
    """
  expect shown(menu) == [
    "# TACOS - 3 per order",
    "Carnitas, 12",
    "Pollo, 12",
    "Fish Tacos, 12 - 2 per order",
    "# DUMPLINGS - 6 per order",
    "Pork, 8",
    "Fries, 4 - per order",
  ]
  expect kept_with_all(menu)
    == menu.replace("$12", "$12.95").replace("$8", "$8.50").replace("4 per", "4.50 per")
}

test "nor is how few or how many can be ordered" {
  menu = "Lotus\n\nSET MEALS\nBanquet ..... $25 pp (min 2)\nPizza ..... $12\nAdd any 2 toppings $3"
  expect shown(menu)
    == ["# SET MEALS", "Banquet, 25 - pp (min 2)", "Pizza, 12", "+ Add any 2 toppings, 3"]
  expect kept_with_all(menu)
    == menu.replace("$25", "$26.50").replace("$12", "$12.95").replace("$3", "$3.50")
}

const counts: List<Text> = [
  "(@ per order)", "[@ Per Order]", "(about @ per order)", "(corn, @ per order)", "(min @)",
  "(Min. @)", "min @", "minimum @", "any @", "ANY @", "min @ people",
]

// The _ is a count with its words.
const places: List<Text> = [
  "Tacos _",
  "Tacos _ $15",
  "Tacos _ ..... 15",
  "Tacos $15 _",
  "Tacos ..... 15 _",
  "Tacos ..... $15 pp _",
  "Tacos - _ - 15",
  "Tacos ..... 15\n  _",
  "Tacos\n  served _",
  "add wontons _ $5",
  "add wontons $5 _",
  "add wontons $5 _, egg 10",
  "wontons _ +5",
  "Soup ..... 15 (add wontons _ 5)",
  "\nTACOS _ $15\nPollo\nCarnitas",
  "\nTACOS $15 _\nPollo\nCarnitas",
  "\nTACOS _\nPollo ..... 15",
  "\nTACOS\nAll $15, _\nPollo",
]

test "a line with a count is read as it would be with the number in words" {
  set_time_limit(120s)
  lines = each(places).replace("_", each(counts))
  menu = "Lotus\n\nMAINS - all 10\nRice\n{lines}"
  (figures, words) = (typed(menu.replace("@", "3")), typed(menu.replace("@", "Three")))
  expect read(figures).1.items().map(it => (it.spot, it.asking))
    == read(words).1.items().map(it => (it.spot, it.asking))
  expect read(figures).1.wording().any(text => text.contains("3"))
  expect figures.outline().entries.all(it => it.fields.amounts.all(amount => amount.text != "3"))
}

test "with a sign, with cents or after a dotted line, it's still a price" {
  (line, meant) = each(
    ("Fries ($4 per order)", "Fries 4"),
    ("Fries (4.50 per order)", "Fries 4.50"),
    ("Fries 4 per order", "Fries 4"),
    ("Fries (hot) 4 per order", "Fries 4"),
    ("Table Minimum ..... 20", "Table Minimum 20"),
    ("Pick Any\t20", "Pick Any 20"),
    ("Tacos any 3 for 20", "Tacos any 3 for 20 held"),
  )
  expect verdicts(typed("Lotus\n\nMAINS - all 10\nRice\n{line}"))[1] == meant
}
