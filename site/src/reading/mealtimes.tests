// Lunch and dinner as the names of two sizes.
import ../helpers { kept_with_all, listed, read, shown, typed, verdicts }

test "lunch and dinner prices under a heading are its dishes' prices" {
  menu = """
    Lotus

    CURRIES
    Lunch $10 / Dinner $14
    Green Curry
    Red Curry
    Duck Curry ..... 15/19
    Lamb Curry ..... 18
    """
  expect read(typed(menu)).1.sections.size == 1
  expect listed(menu) == [
    "Green Curry, Lunch 10, Dinner 14",
    "Red Curry, Lunch 10, Dinner 14",
    "Duck Curry, Lunch 15, Dinner 19",
  ]
  expect verdicts(typed(menu)).last() == "Lamb Curry held"
  expect kept_with_all(menu).lines()[3] == "Lunch $10.50 / Dinner $14.95"
}

test "under a dish, they're just that dish's" {
  indent = each("", "  ")
  expect shown("Lotus\n\nCURRIES - all $14\nGreen Curry\n{indent}Lunch $10 / Dinner $16\nRed Curry")
    == ["# CURRIES", "Green Curry, Lunch 10, Dinner 16", "Red Curry, 14"]
}

// The 1 and the 2 are the names of the sizes.
const size_lines: List<Text> = [
  "@1 $10 / @2 $16", "@2 $16 / @1 $10", "@1 10 @2 16", "@1: $10, @2: $16", "$10 @1 / $16 @2",
  "@1 ..... 10.50   @2 ..... 16", "@1 ($10) @2 ($16)", "  @1 $10 | @2 $16", "@1 $10 / @2 MP",
  "@1 - $10 / @2 - $16*", "@1 $10 / @2 $16 GF", "@1 9/10 @2 15/16",
]

const places: List<Text> = [
  "Lotus\n\nCURRIES\n_\nGreen Curry\nRed Curry",
  "Lotus\n\nCURRIES\n_\nGreen Curry\nDuck Curry ..... 15/19",
  "Lotus\n\nCURRIES\n_\n\nGreen Curry\nRed Curry",
  "Lotus\n\nCURRIES\n\n_\nGreen Curry",
  "Lotus\n\nCURRIES\nServed with rice\n_\nGreen Curry\nRed Curry",
  "Lotus\n\nCURRIES $12\n_\nGreen Curry\nRed Curry",
  "Lotus\n\nCURRIES - all $14\nGreen Curry\n_\nRed Curry\nDuck Curry",
  "Lotus\n\nCURRIES\nGreen Curry\n_\nRed Curry\n_",
  "Lotus\n\nCURRIES\nGreen Curry\n  with basil\n_\nRed Curry ..... 9",
  "Lotus\n\nCURRIES\nGreen Curry ..... 9\n\n_\nRed Curry",
  "_\nGreen Curry\nRed Curry",
]

test "a line of lunch and dinner prices is read as small and large are, however it's written" {
  set_time_limit(120s)
  menu = each(places).replace("_", each(size_lines))
  (lunch, dinner, small, large) = each(
    ("Lunch", "Dinner", "Small", "Large"),
    ("LUNCH", "DINNER", "SMALL", "LARGE"),
    ("lunch", "dinner", "small", "large"),
  )
  meals = read(typed(menu.replace("@1", lunch).replace("@2", dinner))).1
  sizes = read(typed(menu.replace("@1", small).replace("@2", large))).1
  expect "{meals}".lower_ascii().replace("lunch", "small").replace("dinner", "large")
    == "{sizes}".lower_ascii()
}

test "lunch with one price can still be a heading" {
  expect shown("Lotus\n\nCURRIES\nDuck Curry ..... 18\nLunch $10\nGreen Curry\nRed Curry")[2..]
    == ["# Lunch", "Green Curry, 10", "Red Curry, 10"]
}
