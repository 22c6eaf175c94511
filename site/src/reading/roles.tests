import ../helpers { lines_of }

// Each line of `marked` is a role's name, a bar and what was typed. This puts the guesses there.
fn guessed(marked: Str, chosen: Map<Int, Role> = Map()) -> Text {
  typed = marked.lines().map(line => line.cut('|').1 else "")
  Reading { scans, roles } = read_lines(lines_of(typed.join("\n")), chosen)
  var lines = typed.map(text => if text == "" { "" } else { "{" ".repeat(13)}|{text}" })
  for at, role in roles {
    lines[scans[at].line.id - 1] = "{role.name.pad_end(13)}|{scans[at].line.text}"
  }

  lines.join("\n")
}

test "a menu with headings in capitals and indented descriptions" {
  menu = """
    title        |LOTUS KITCHEN
    note         |FAMILY RUN SINCE 1987
    note         |418 Alder St, open 11 - 9

    heading      |STARTERS
    dish         |Rolls (V) ........ 7
    description  |  Herbs And Mint
    dish_extra   |  add shrimp 2
    dish         |BLT ........ 9
    description  |  a refill is $1 more at dinner
    dish_extra   |  a third is $1 more
    dish         |Soup of the Day
    heading      |CURRIES 14.50
    dish         |*Green Curry
    description  |basil and bamboo
    dish         |Red curry
    dish         |Duck Curry 18
    section_extra|Add rice 2

    legend       |* Spicy
    legend       |V = vegan
    footer       |Thank you
    """
  expect guessed(menu) == menu
}

test "a menu with no capitals or dots, and prices on lines of their own" {
  menu = """
    title        |Rosa's

    heading      |From the Oven
    sizes        |10"   14"
    dish         |Margherita 12 16
    description  |Tomato, mozzarella and basil.
    dish         |Diavola
    description  |Hot salami, chili and honey 14/18

    heading      |To drink:
    dish         |Lemonade
    sizes        |Small ... 3
    sizes        |Large ... 5
    dish         |Espresso
    sizes        |2.50

    footer       |We add 18% for parties of 6 or more.
    """
  expect guessed(menu) == menu
}

test "a menu with dishes in capitals, and ornaments" {
  menu = """
    heading      |=== GRILL ===
    note         |All served with fries
    dish         |ALL AMERICAN BURGER 12
    description  |Cheddar And Pickles
    dish         |PATTY MELT 13
    dish         |HOT DOG 7

    heading      |Shakes
                 |------
    note         |All $6
    dish         |VANILLA
    dish         |MALT 7
    """
  expect guessed(menu) == menu
}

test "a menu with a blank line after every line" {
  menu = """
    title        |Joe's

    heading      |Sides

    dish         |Fries 4

    description  |hand cut, with sea salt

    heading      |Tacos - all 3.50

    dish         |Carnitas

    dish         |Al Pastor
    """
  expect guessed(menu) == menu
}

test "the owner's choice stands, and the next guesses follow from it" {
  menu = """
    heading      |Noodle Bowls 12
    dish         |Beef pho
    """
  expect guessed(menu, Map.of([1], id => (id, Role.heading))) == menu
  expect guessed(menu) != menu
}

test "a line with a price is a heading if there are dishes under it to share that" {
  menu = """
    heading      |tacos 3.50 each
    dish         |carnitas
    dish         |al pastor

    heading      |LUNCH SPECIALS $7.95
    note         |Served 11am-3pm with fried rice
    dish         |L1. Chow Mein
    section_extra|Brown rice add $1

    heading      |Kids Menu (12 and under) - $6
    note         |All come with milk. Juice +1
    dish         |Mac n cheese
    dish         |Chicken fingers
    section_extra|Each additional dip .50

    heading      |Pastas
    dish         |Lasagna 18
    description  |Our family recipe
    """
  expect guessed(menu) == menu
}

test "a dish that starts with a symbol or with initials isn't taken for the key" {
  menu = """
    heading      |MAINS
    dish         |*Green Curry 14
    dish         |BLT - bacon and lettuce 9
    dish         |GF Pancakes 8
    dish         |*Larb
    sizes        |12.50
    legend       |* Spicy
    """
  expect guessed(menu) == menu
}

test "one dish is enough to share a price, and headings need no blank line above them" {
  spaced = """
    title        |Rosa's

    heading      |TORTAS $8
    dish         |Milanesa

    heading      |CHICKEN ..... 9
    dish         |Pollo Asado

    heading      |PORK $4
    dish         |Carnitas
    """
  crowded = """
    heading      |TACOS $3
    dish         |Carnitas
    dish         |Pollo
    heading      |BURRITOS $9
    dish         |Bean and Cheese
    dish         |Carne Asada
    heading      |SIDES $4
    dish         |Rice
    dish         |Beans
    """
  for menu in [spaced, crowded] { expect guessed(menu) == menu }
}

test "a dish in capitals among others that share a price is neither a heading nor described" {
  menu = """
    heading      |SANDWICHES - all 8
    dish         |Club
    dish         |BBQ RIBS
    dish         |Reuben
    dish         |Tuna melt

    heading      |KIDS - all 5
    dish         |BLT
    dish         |Grilled Cheese
    dish         |PB&J
    dish         |Hot Dog ... 6

    heading      |BEERS
    dish         |IPA ... 6
    dish         |ESB ... 6
    dish         |PBR ... 4

    heading      |FLOATS $5
    dish         |Root Beer
    """
  expect guessed(menu) == menu
}

test "headings in capitals don't make descriptions of the dishes in other sections" {
  menu = """
    heading      |SOUPS - all 6
    dish         |Tom Yum
    heading      |CURRIES - all 14
    dish         |Massaman
    heading      |NOODLES - all 12
    dish         |Pad Thai
    heading      |FROM THE GRILL
    dish         |Steak ... 22
    dish         |Catch of the Day
    """
  expect guessed(menu) == menu
}

test "dishes in capitals need no heading, even if their names are plural" {
  menu = """
    title        |Mel's

    dish         |PANCAKES $7
    description  |Butter And Syrup
    dish         |OMELET $9
    description  |Ham And Swiss

    dish         |WAFFLES $8
    description  |Fresh Berries
    dish         |Half Order $5
    """
  expect guessed(menu) == menu
}

test "a heading such as CHICKEN $12 is known by its second dish, even past a description" {
  menu = """
    heading      |CHICKEN $12
    dish         |Kung Pao
    description  |  peanuts and chili
    dish         |Orange

    heading      |BEEF $13
    dish         |Mongolian

    heading      |PORK $11
    dish         |Twice Cooked
    """
  expect guessed(menu) == menu
}

test "what else is under a sure heading is read as it would be elsewhere" {
  menu = """
    title        |Rosa's

    heading      |FROM THE GRILL AND THE OVEN 9/12
    note         |Rice, beans and cheese. Guacamole is $1.
    sizes        |Tofu/Shrimp
    dish         |BBQ RIBS
    dish         |Grilled steak with onions and rice 11/14
    description  |cooked to order
    dish         |Pollo
    heading      |Drinks
    dish         |Coke 2

    heading      |SIDES

    note         |ALL $3
    dish         |Rice
    dish         |Beans
    """
  expect guessed(menu) == menu
}

test "a priced line that falls short of the rule for headings is a dish" {
  lines = each(
    "\nBURRITO ..... 9\nCarne Asada ... 11\nPollo",
    "BURRITO 9\nCarne Asada ... 11\nPollo",
    "\nBURRITO 9\nCarne Asada ... 11\nPollo ... 10",
    "\nBURRITO 9\nCarne Asada ... 11\n  Grilled Steak",
    "\nBURRITO 9\nCarne Asada ... 11\nTORTA 8\nPollo",
    "\nBLT - bacon, lettuce 9\nCarne Asada ... 11\nPollo",
  )
  expect read_lines(lines_of("MAINS\nSteak 20\n{lines}")).roles[2] == :dish
}

test "hours may describe a dish or head a section, and a line with a price isn't hours" {
  menu = """
    title        |Mel's
    note         |Open 7 - 3pm

    heading      |LUNCH SPECIALS ..... $8.95
    note         |Mon-Fri 11 - 3 PM
    dish         |Shrimp ... 10
    dish         |Chow Mein

    note         |After 2pm
    dish         |Pork

    heading      |BRUNCH $9
    note         |Sat 10am-2pm

    dish         |Pancakes
    description  |  served 7 - 11am
    dish         |Early Bird until 6pm - 12
    dish         |Wings 8 - 4pm to 6pm
    dish         |Duck after 5pm ..... 18.5O

    heading      |HAPPY HOUR 4 PM - 6 PM
    dish         |Beer 4

    heading      |DESSERTS
    note         |All 5 with cream until 3pm
    dish         |Open Faced Pie
    description  |until 9pm

    footer       |Hours:
    footer       |SAT: 11am-9pm
    footer       |Closed Sundays
    legend       |* only after 5pm
    """
  expect guessed(menu) == menu
}

test "hours don't turn a dish into a heading, or the lines of a footer into dishes" {
  menu = """
    heading      |Lunch Bowls $8
    note         |Mon-Fri 11am-3pm
    dish         |Teriyaki

    heading      |SIDES
    dish         |Rice 2

    dish         |FRIES $4
    description  |  Until 3pm

    footer       |Mon-Fri 11am-9pm
    footer       |Since 1987
    footer       |Seattle, WA 98101
    """
  expect guessed(menu) == menu
}

test "a section's name straight under a sure heading isn't sold as a dish" {
  name = each("SOUPS", "NOODLES   Lunch   Dinner", "Soups - all 5")
  menu = """
    title        |Rosa's

    heading      |COMBOS $9
    heading      |{name}
    dish         |Pho 11
    dish         |Ramen
    """
  expect guessed(menu) == menu
}

test "a key may follow a dish directly, or be a footnote under it" {
  menu = """
    heading      |GRILL
    dish         |Steak* ... 20
    legend       |  * cooked to order
    dish         |Tofu (V) (N) ... 9
    legend       |(V) vegan
    legend       |(N) contains nuts
    dish         |Larb† (GF) ... 9
    legend       |    † spicy
    legend       |GF - no wheat
    """
  expect guessed(menu) == menu
}
