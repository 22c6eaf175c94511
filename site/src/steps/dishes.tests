import test_tabs { css }
import ../helpers { dishes, open_at, previewed }

with test_tabs

const curries = "CURRIES all 14\nGreen Curry* - vegan, with basil\nDuck Curry ... 18\n\n* spicy"

test "each dish's parts are in its fields" {
  tab = open_at("Dishes", curries)
  parts =
    ["Name", "Description", "Symbols", "Price"].map(part => tab.value("{part} of Green Curry"))
  expect parts == ["Green Curry", "vegan, with basil", "*", ""]
  expect tab.attribute("Price of Green Curry", "placeholder") == "14 shared"
  expect tab.texts(css(".menu-label")) == ["Spicy"]
}

test "a price typed for a dish beats its section's, and erasing one brings that back" {
  tab = open_at("Dishes", curries)
  tab.type("Price of Green Curry", "12")
  tab.type("Price of Duck Curry", "")
  expect previewed(tab) == ["Green Curry 12", "Duck Curry 14"]
  tab.reload()
  expect previewed(tab) == ["Green Curry 12", "Duck Curry 14"]
}

test "a half-typed price holds its dish, and doesn't fall back on the section's" {
  tab = open_at("Dishes", curries)
  tab.type("Price of Duck Curry", "18/")
  expect tab.texts(css(".hold"))
    == ["Held for review. Its price can't be read. Type it like 9.50, 9/13 or MP."]
  expect previewed(tab) == ["Green Curry 14"]
}

test "a dish gets a mark from its symbols, and never from its description" {
  tab = open_at("Dishes", curries)
  tab.type("Description of Duck Curry", "very spicy *")
  expect tab.texts(css(".menu-label")) == ["Spicy"]
  tab.type("Symbols of Duck Curry", "*")
  expect tab.texts(css(".menu-label")) == ["Spicy", "Spicy"]
}

test "a menu with no dishes says so" {
  tab = open_at("Dishes", "Rosa's")
  expect tab.is_visible("No dishes were found. Go back, and mark some lines as dishes.")
}

const green_curry = "Green Curry\ncoconut milk, with brown rice $2"

test "a dish whose price may be a side's says why it's held, until that's erased or typed" {
  tab = open_at("Dishes", "Lotus\n\nCURRIES - all $14\n{green_curry}")
  expect tab.has_text(css(".hold"), "Its price ends its description, so it may be for a side.")
  expect tab.value("Price of Green Curry") == "2?" and previewed(tab) == []
  for (typed, price) in [("", "$14"), ("2", "$2")] {
    tab.type("Price of Green Curry", typed)
    expect dishes(tab) == ["Green Curry {price} coconut milk, with brown rice $2"]
  }
}

test "that goes by the section's price as she has corrected it" {
  (heading, typed, shown) = each(("CURRIES", "14", 0), ("CURRIES - all $14", "", 1))
  tab = open_at("Sections", "Lotus\n\n{heading}\n{green_curry}")
  expect previewed(tab).size == 1 - shown
  tab.type("Shared price of CURRIES", typed)
  expect previewed(tab).size == shown
}
