import ../helpers { kept, shown, typed, verdicts }

// Everything goes up by 5 percent, to .50 or .95.
fn raised_text(menu: Str) -> Text {
  var draft = typed(menu)
  draft.choose(draft.outline().entries.map(entry => entry.spot), true)
  kept(draft).text()
}

test "how many come in an order isn't a price" {
  menu = """
    Lotus

    TACOS (3 per order) $12
    Carnitas
    Pollo
    Fish Tacos (2 per order)

    DUMPLINGS (6 per order)
    Pork ..... $8
    Fries ..... 4 per order
    """
  expect shown(menu) == [
    "# TACOS - 3 per order",
    "Carnitas, 12",
    "Pollo, 12",
    "Fish Tacos, 12 - 2 per order",
    "# DUMPLINGS - 6 per order",
    "Pork, 8",
    "Fries, 4 - per order",
  ]
  expect raised_text(menu)
    == menu.replace("$12", "$12.95").replace("$8", "$8.50").replace("4 per", "4.50 per")
}

test "nor is how few or how many can be ordered" {
  menu = "Lotus\n\nSET MEALS\nBanquet ..... $25 pp (min 2)\nPizza ..... $12\nAdd any 2 toppings $3"
  expect shown(menu)
    == ["# SET MEALS", "Banquet, 25 - pp (min 2)", "Pizza, 12", "+ Add any 2 toppings, 3"]
  expect raised_text(menu)
    == menu.replace("$25", "$26.50").replace("$12", "$12.95").replace("$3", "$3.50")
}
