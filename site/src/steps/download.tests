import test_tabs { css }
import ../conversion { diners_page }
import ../helpers {
  dishes, download, go_to, notices, open_at, previewed, raise_by, raised, rows, type_in, words_in,
}

with test_tabs

const sample: Str = embed "../sample.txt"

fn without_spaces(text: Str) -> Text { text.replace(" ", "").replace("\n", "") }

test "the downloaded page says just what the preview does" {
  tab = open_at("Sizes", sample)
  tab.click("Wonton Soup: Call them Small / Medium / Large")
  go_to(tab, "Download")
  tab.click("Download the menu page")
  [page] = tab.downloads()[..] else panic("one file was downloaded")
  expect page.name == "menu.html"
  expect without_spaces(words_in(page.text())) == without_spaces(tab.texts(css(".screen"))[0])
  expect page.text().contains("Wonton Soup") and not page.text().contains("Crab Fried Noodles")
  expect tab.is_visible("It has 15 dishes, in one file that needs nothing else.")
}

test "the downloaded page is the very file that the claim on keeping is about" {
  tab = open_at("Dishes", sample)
  tab.type("Price of Massaman", "15")
  raise_by(tab, "Choose all", "1")
  go_to(tab, "Download")
  tab.click("Evening")
  tab.type("Write prices as", "£9.50")

  var draft = raised(sample, 100)
  type_in(edit draft, "Massaman", :price, "15")
  (draft.theme, draft.currency) = (:evening, :pound)
  expect download(tab, "the menu page", "menu.html") == diners_page(draft)
}

test "a heading's marks and an extra's are their own, in the preview and in the page" {
  tab = open_at("Download", "SALADS (V)†\nHouse ... 7\nAdd satay*† 3\n\nV = vegan\n* = nuts")
  tab.click("Download the menu page")
  words = words_in(tab.downloads()[0].text())
  expect words == "Menu SALADS † Vegan House 7 Add satay † Nuts +3"
  expect without_spaces(words) == without_spaces(tab.texts(css(".screen"))[0])
}

test "the owner is told what's unfinished, and can go to it" {
  tab = open_at("Download", "SOUPS\nTom Yum* ... 5\n  add egg 1/2\nWonton ... 5/8")
  expect notices(tab) == [
    "Held dishes are left off the page: Wonton.",
    "The page leaves off 1 held extra: Add egg (Tom Yum).",
    "Diners won't be told what these symbols mean: *",
  ]
  expect tab.is_visible("No prices were raised, so there's nothing to list.")
  tab.click("Review symbols")
  expect tab.is_focused(css("h2", text: "Explain your stars and other symbols"))
}

test "extras and sections that are off the page with their held dishes are named too" {
  menu = "PIZZA\nCheese ..... 9/13\n  add ham 3\nPepperoni ..... 10/14\nExtra cheese 2"
  tab = open_at("Download", menu)
  expect tab.count(css(".menu-course")) == 0
  expect notices(tab) == [
    """
      Held dishes are left off the page: Cheese, Pepperoni.
      So are the extras that go with them: Add ham (Cheese), Extra cheese.
      So are these sections, and any notes under them: PIZZA.
      """.replace("\n", " "),
  ]

  tab.click("Review sizes")
  tab.click("Pepperoni: Call them Small / Large")
  expect tab.texts(css(".menu-extras li")) == ["Extra cheese +2"]
  go_to(tab, "Extras")
  expect tab.texts(css(".field-rows > li:first-child .waiting")).size == 1
  expect tab.count(css(".waiting")) == 1
  go_to(tab, "Raise")
  expect tab.texts(css(".prices label"))
    == ["Cheese (held)", "Cheese: Add ham (held)", "Pepperoni", "Extra cheese"]
  tab.click("Next: Download")
  expect notices(tab) == [
    "Held dishes are left off the page: Cheese. So are the extras that go with them: Add ham (Cheese).",
  ]
}

test "a price that would vanish with its heading is pointed out" {
  tab = open_at("Download", "Soup ... 5\n\n== Sunday Buffet 18 ==\nAll served with tea")
  expect notices(tab) == ["No dish uses the price of Sunday Buffet, so it isn't shown."]
  tab.click("Review sections")
  tab.type("What is “== Sunday Buffet 18 ==”?", "Dish")
  expect previewed(tab) == ["Soup 5", "Sunday Buffet 18"] and tab.count(css(".step-count")) == 0
}

test "a line that's taken for sizes, and that no dish uses, is pointed out" {
  toppings = "TOPPINGS (small/large)\nAdd ham 1/2"
  tab = open_at("Download", "SOUPS (cup/bowl)\nPho ... 5/8\n\nDRINKS\nCoke/Sprite\n\n{toppings}")
  expect notices(tab) == ["No dish comes in the sizes of DRINKS, so they aren't shown."]
  tab.click("Review sections")
  expect tab.texts(css(".sharing"))
    == ["No dish comes in the sizes Coke / Sprite, so they won't be shown."]
  expect tab.texts(css(".step-count")) == ["1 to review"]
  tab.type("What is “Coke/Sprite”?", "Dish")
  tab.type("Shared price of DRINKS", "2")
  expect previewed(tab)[1] == "Coke/Sprite 2" and tab.count(css(".step-count")) == 0
}

test "the name, the look and the currency go into the page" {
  tab = open_at("Download", "Soup ... 5.50")
  tab.type(css(".look input"), "Chez Nous")
  tab.click("Evening")
  tab.type("Write prices as", "£9.50")
  tab.click("Download the menu page")
  page = tab.downloads()[0].text()
  expect words_in(page) == "Chez Nous Soup £5.50"
  expect page.contains(`<body class="menu theme-evening">`)
  expect tab.count(css(".screen.theme-evening")) == 1
}

test "the page and the list of changes have the same new prices" {
  tab = open_at("Raise", "SOUPS (cup/bowl) all 5/8\nTom Yum\nCrab Soup ... 7/12")
  tab.click("Shared by Tom Yum")
  tab.click("Next: Download")
  expect tab.texts(css(".changes td")).filter(text => text != "") == [
    "Tom Yum (Cup)", "SOUPS", "5.00", "5.50", "+0.50", "Tom Yum (Bowl)", "SOUPS", "8.00", "8.50",
    "+0.50",
  ]

  tab.click("Download the menu page")
  tab.click("Download the price changes")
  [page, changes] = tab.downloads()[..] else panic("two files were downloaded")
  expect words_in(page.text())
    == "Menu SOUPS Cup Bowl Tom Yum Cup 5.50 Bowl 8.50 Crab Soup Cup 7.00 Bowl 12.00"
  expect changes.name == "price-changes.csv"
  expect changes.text().lines()[1..]
    == ["SOUPS,Tom Yum,Cup,5.00,5.50,0.50", "SOUPS,Tom Yum,Bowl,8.00,8.50,0.50"]
}

test "every dish under a shared price is on the page with its own marks, and is raised" {
  tab = open_at(
    "Raise",
    """
      Lotus Kitchen

      SOUPS - all 6
      Tom Yum
      Wonton Soup

      CURRIES - all 14, served with rice
      Green Curry
      Massaman †
      Duck Curry ..... 18

      NOODLES - all 12
      Pad Thai †
      Drunken Noodles

      † = contains peanuts
      """,
  )
  expect dishes(tab) == [
    "Tom Yum 6", "Wonton Soup 6", "Green Curry 14", "Massaman 14 Contains peanuts", "Duck Curry 18",
    "Pad Thai 12 Contains peanuts", "Drunken Noodles 12",
  ]

  tab.click("Choose all")
  tab.click("Next: Download")
  expect rows(tab) == [
    "SOUPS,Tom Yum,,6.00,6.50,0.50",
    "SOUPS,Wonton Soup,,6.00,6.50,0.50",
    "CURRIES,Green Curry,,14.00,14.95,0.95",
    "CURRIES,Massaman,,14.00,14.95,0.95",
    "CURRIES,Duck Curry,,18.00,18.95,0.95",
    "NOODLES,Pad Thai,,12.00,12.95,0.95",
    "NOODLES,Drunken Noodles,,12.00,12.95,0.95",
  ]
}

test "a priced heading whose first dish has its own price is still a section, and is raised" {
  tab = open_at(
    "Raise",
    """
      Rosa's

      TACOS $3
      Carnitas
      Pollo

      BURRITOS $9
      Carne Asada ..... 11
      Bean and Cheese
      Pollo Asado
      """,
  )
  expect tab.texts(css(".menu-course h2")) == ["TACOS", "BURRITOS"]
  expect dishes(tab)
    == ["Carnitas $3", "Pollo $3", "Carne Asada $11", "Bean and Cheese $9", "Pollo Asado $9"]

  tab.click("Choose all")
  tab.click("Next: Download")
  expect rows(tab) == [
    "TACOS,Carnitas,,3.00,3.50,0.50",
    "TACOS,Pollo,,3.00,3.50,0.50",
    "BURRITOS,Carne Asada,,11.00,11.95,0.95",
    "BURRITOS,Bean and Cheese,,9.00,9.50,0.50",
    "BURRITOS,Pollo Asado,,9.00,9.50,0.50",
  ]
}

test "a dish with a second price after its dotted line's is named, until its price is typed" {
  mains = "MAINS\nPad Thai ..... $12 with shrimp $15\nLarb ..... $12 Green Curry ..... $14"
  tab = open_at("Download", "Lotus\n\n{mains}\nBanquet ..... $25 pp (min 2)")
  expect notices(tab) == ["Held dishes are left off the page: Pad Thai, Larb."]
  go_to(tab, "Dishes")
  tab.type("Price of Pad Thai", "12")
  expect dishes(tab) == ["Pad Thai $12 with shrimp $15", "Banquet $25 pp (min 2)"]
}

test "each dish and extra with a mistyped price is named, and the rest are on the page" {
  menu = """
    Lotus

    MAINS - all $10
    Rice
    Duck 12.5O
    Crab 1O
    Feast ..... $25pp
    Wine 8-12
    Soup ..... $6
      add egg 1, ham 1/1.5O
    Pie ..... $4
    """
  tab = open_at("Download", menu)
  expect notices(tab) == [
    "Held dishes are left off the page: Duck, Crab 1O, Feast, Wine.",
    "The page leaves off 1 held extra: Add ham (Soup).",
  ]
  expect words_in(download(tab, "the menu page", "menu.html"))
    == "Lotus MAINS Rice $10 Soup $6 Add egg +$1 Pie $4"
}
