import test_tabs { css }
import ../helpers { go_to, open_at, previewed }

with test_tabs

const soups = "SOUPS (cup/bowl) all 5/8\nTom Yum\nCrab Soup ... 12\nWonton ... 4/7/11"

test "dishes whose prices and sizes differ in number are held, and kept off the page" {
  tab = open_at("Sizes", soups)
  expect tab.is_visible("Held for review, and off the page for now: Crab Soup, Wonton.")
  expect tab.texts(css(".hold p")) == [
    "Held for review. It has 1 price for 2 sizes.",
    "Held for review. It has 3 prices for 2 sizes.",
  ]
  expect tab.texts(css(".quote")) == ["Cup 5 · Bowl 8"]
  expect tab.texts(css(".menu-line h3")) == ["Tom Yum"]
  expect tab.texts(css(".step-count")) == ["2 to review"]
}

test "one click releases a held dish, and undoing it holds the dish again" {
  tab = open_at("Sizes", soups)
  tab.click("Crab Soup: Bowl only")
  tab.click("Wonton: Call them Small / Medium / Large")
  expect tab.is_visible("No dishes are held. Each has one price for each of its sizes.")
  expect tab.texts(css(".menu-cell")) == ["Cup 5", "Bowl 8", "Cup –", "Bowl 12"]
  expect tab.texts(css(".menu-sized")) == ["Small 4", "Medium 7", "Large 11"]
  tab.click("Undo: Price of Crab Soup")
  tab.click("Crab Soup: One size")
  expect tab.texts(css(".menu-sized"))[0] == "One size 12"
}

test "naming a section's sizes releases the dishes that fit them, and holds those that don't" {
  tab = open_at("Sizes", "NOODLES\nPad Thai ... 9/13\nPad See Ew ... 10/14\nPho ... 12")
  expect previewed(tab) == ["Pho 12"]
  tab.type("Size columns of NOODLES", "lunch, dinner")
  expect tab.texts(css(".menu-sizes span")) == ["Lunch", "Dinner"]
  expect tab.texts(css(".quote")) == ["Lunch 9 · Dinner 13", "Lunch 10 · Dinner 14"]
  expect tab.is_visible("Held for review, and off the page for now: Pho.")
}

test "three prices fit in their field" {
  tab = open_at("Sizes", "PIZZA   Small   Medium   Large\nMargherita ..... 11.95  15.95  19.95")
  tab.resize(1360, 800)
  expect tab.value("Price of Margherita") == "11.95/15.95/19.95"
  expect not tab.overflows_horizontally("Price of Margherita")
}

test "a dish is told why it can't share its section's price, or that it has no name" {
  tab = open_at("Sizes", "Lotus\n\nSOUPS (cup/bowl) - all 5/8\nMiso\nPho\nUdon ..... 6/9")
  tab.type("Own sizes of Pho", "Pint / Quart")
  expect tab.texts(css(".hold p"))
    == ["Held for review. It has sizes of its own, so it needs prices of its own."]

  tab.type("Shared price of SOUPS", "5/x")
  go_to(tab, "Dishes")
  tab.type("Name of Udon", "")
  go_to(tab, "Sizes")
  expect tab.texts(css(".hold p")) == [
    "Held for review. Its section's shared price can't be read.",
    "Held for review. Its section's shared price can't be read.",
    "Held for review. It has no name.",
  ]
}
