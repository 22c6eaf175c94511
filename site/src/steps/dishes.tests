import test_tabs { css }
import ../helpers { open_at, previewed }

with test_tabs

const curries = "CURRIES all 14\nGreen Curry* - vegan, with basil\nDuck Curry ... 18\n\n* spicy"

test "each dish's parts are in its fields" {
  tab = open_at("Dishes", curries)
  parts =
    ["Name", "Description", "Symbols", "Price"].map(part => tab.value("{part} of Green Curry"))
  expect parts == ["Green Curry", "vegan, with basil", "*", ""]
  expect tab.attribute("Price of Green Curry", "placeholder") == "14 shared"
  expect tab.texts(css(".menu-label")) == ["Spicy"]
}

test "a price typed for a dish beats its section's, and erasing one brings that back" {
  tab = open_at("Dishes", curries)
  tab.type("Price of Green Curry", "12")
  tab.type("Price of Duck Curry", "")
  expect previewed(tab) == ["Green Curry 12", "Duck Curry 14"]
  tab.reload()
  expect previewed(tab) == ["Green Curry 12", "Duck Curry 14"]
}

test "a half-typed price holds its dish, and doesn't fall back on the section's" {
  tab = open_at("Dishes", curries)
  tab.type("Price of Duck Curry", "18/")
  expect tab.texts(css(".hold"))
    == ["Held for review. Its price can't be read. Type it like 9.50, 9/13 or MP."]
  expect previewed(tab) == ["Green Curry 14"]
}

test "a dish gets a mark from its symbols, and never from its description" {
  tab = open_at("Dishes", curries)
  tab.type("Description of Duck Curry", "very spicy *")
  expect tab.texts(css(".menu-label")) == ["Spicy"]
  tab.type("Symbols of Duck Curry", "*")
  expect tab.texts(css(".menu-label")) == ["Spicy", "Spicy"]
}

test "a menu with no dishes says so" {
  tab = open_at("Dishes", "Rosa's")
  expect tab.is_visible("No dishes were found. Go back, and mark some lines as dishes.")
}
