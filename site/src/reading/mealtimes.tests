// Lunch and dinner as the names of two sizes.
import ../helpers { kept_with_all, listed, read, shown, typed, verdicts }

test "lunch and dinner prices under a heading are its dishes' prices" {
  menu = """
    Lotus

    CURRIES
    Lunch $10 / Dinner $14
    Green Curry
    Red Curry
    Duck Curry ..... 15/19
    Lamb Curry ..... 18
    """
  expect read(typed(menu)).1.sections.size == 1
  expect listed(menu) == [
    "Green Curry, Lunch 10, Dinner 14",
    "Red Curry, Lunch 10, Dinner 14",
    "Duck Curry, Lunch 15, Dinner 19",
  ]
  expect verdicts(typed(menu)).last() == "Lamb Curry held"
  expect kept_with_all(menu).lines()[3] == "Lunch $10.50 / Dinner $14.95"
}

test "under a dish, they're just that dish's" {
  indent = each("", "  ")
  expect shown("Lotus\n\nCURRIES - all $14\nGreen Curry\n{indent}Lunch $10 / Dinner $16\nRed Curry")
    == ["# CURRIES", "Green Curry, Lunch 10, Dinner 16", "Red Curry, 14"]
}
