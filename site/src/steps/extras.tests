import test_tabs { css }
import ../helpers { dishes, open_at, words_in }

with test_tabs

const burgers = "BURGERS\nClassic ... 12 (add bacon 2)\nMushroom ... 13\nAdd egg 1, cheese 3"

test "extras are listed under their dish, or under their section" {
  tab = open_at("Extras", burgers)
  expect tab.texts(css(".menu-dish .menu-extras li")) == ["Add bacon +2"]
  expect tab.texts(css(".menu-course > .menu-extras li")) == ["Add egg +1", "Add cheese +3"]
  expect tab.is_disabled("What “Add bacon” goes with")
}

test "a line of extras can be moved to the dish above it" {
  tab = open_at("Extras", burgers)
  tab.type("What “Add egg” goes with", "Mushroom")
  expect tab.texts(css(".menu-dish:last-child .menu-extras li")) == ["Add egg +1", "Add cheese +3"]
}

test "one extra on a line can be corrected, and is held if its prices don't fit" {
  tab = open_at("Extras", burgers)
  tab.type("Price of Add cheese", "4")
  tab.type("Price of Add egg", "1/2")
  expect tab.texts(css(".menu-course > .menu-extras li")) == ["Add cheese +4"]
  expect tab.texts(css(".hold")) == ["Held for review. It has 2 prices for 1 size."]
  expect tab.texts(css(".step-count")) == ["1 to review"]
}

test "a menu with no extras says how to add one" {
  expect open_at("Extras", "Soup ... 5").has_text(css(".empty"), "No extras were found.")
}

const pizza = "Tony's\n\nPIZZA   Small   Medium   Large\nMargherita ..... 11.95  15.95  19.95\n"

test "an extra in columns has a price for each size, and a remark stays with its extra" {
  menu = "{pizza}Extra toppings ..... 1.00  1.50  2.00\nGluten free crust +3 (10\" only)"
  tab = open_at("Raise", each(menu, menu.replace("   ", "\t").replace("  ", "\t")))
  expect tab.texts(css(".menu-extras li")) == [
    "Extra toppings Small +1.00 / Medium +1.50 / Large +2.00",
    `Gluten free crust 10" only +3.00`,
  ]

  tab.click("Choose all")
  tab.click("Next: Download")
  tab.click("Download the menu page")
  expect words_in(tab.downloads()[0].text().replace("&quot;", `"`)).ends_with(
    `Extra toppings Small +1.50 / Medium +1.95 / Large +2.50 Gluten free crust 10" only +3.50`
  )
}

test "an extra with too few columns is held" {
  tab = open_at("Extras", "{pizza}Extra cheese ..... 1.00  2.00")
  expect tab.texts(css(".hold")) == ["Held for review. It has 2 prices for 3 sizes."]
  expect tab.count(css(".field-rows > li")) == 1 and tab.count(css(".menu-extras li")) == 0
}

test "an extra's remark and its own sizes can be corrected" {
  tab = open_at("Extras", "{pizza}Add ham ... cup 1  bowl 2 (smoked)")
  tab.type("Remark of Add ham", "baked")
  tab.type("Sizes of Add ham", "half / whole")
  expect tab.texts(css(".menu-extras li")) == ["Add ham baked Half +1.00 / Whole +2.00"]
}

const lunches = """
  Golden Wok

  LUNCH SPECIALS $8.95
  Chicken Chow Mein
  Sweet & Sour Pork
  Shrimp Lo Mein $2 extra
  Duck ($3 extra)

  SIDES
  Fries $4 extra crispy
  """

test "a price that's followed by just the word extra is a surcharge" {
  tab = open_at("Extras", lunches)
  expect dishes(tab)
    == ["Chicken Chow Mein $8.95", "Sweet & Sour Pork $8.95", "Fries $4.00 extra crispy"]
  expect tab.texts(css(".menu-course > .menu-extras li"))
    == ["Shrimp Lo Mein +$2.00", "Duck +$3.00"]
}

test "a surcharge is a dish's price if the owner makes it one" {
  tab = open_at("Sections", lunches)
  tab.type("What is “Shrimp Lo Mein $2 extra”?", "Dish")
  tab.type("What is “Duck ($3 extra)”?", "Dish")
  expect dishes(tab)[2..4] == ["Shrimp Lo Mein $2.00 extra", "Duck $3.00 extra"]
}

test "brackets between an extra's name and its price are a remark" {
  menu = """
    Tony's

    SALADS
    Caesar ..... 9
    Greek ..... 10
    Add shrimp (5) $8
    Add chicken (6 oz) 4
    Add satay (2 pcs)† 5
    Add bacon ($2)

    † = contains peanuts
    """
  tab = open_at("Extras", menu)
  expect tab.texts(css(".menu-extras li")) == [
    "Add shrimp 5 +$8",
    "Add chicken 6 oz +$4",
    "Add satay 2 pcs Contains peanuts +$5",
    "Add bacon +$2",
  ]
  expect tab.texts(css(".menu-remark")) == ["5", "6 oz", "2 pcs"]
  tab.type("Remark of Add shrimp", "five large")
  expect tab.texts(css(".menu-remark"))[0] == "five large"
}

test "words after a line's last price are a remark on its last extra" {
  menu = """
    Tony's

    PIZZA   Small   Large
    Cheese ..... 10  14
    Extra toppings 1.50/2.50 per topping

    SALADS
    Caesar ..... 9
    Add chicken 4 or shrimp 6 to any salad
    """
  tab = open_at("Extras", menu)
  expect tab.texts(css(".menu-extras li")) == [
    "Extra toppings per topping Small +1.50 / Large +2.50",
    "Add chicken +4.00",
    "Add shrimp to any salad +6.00",
  ]
  expect tab.texts(css(".menu-remark")) == ["per topping", "to any salad"]
}
