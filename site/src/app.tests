import test_tabs { css, open_tab }
import ./helpers { go_to, open_at, previewed, rows, words_in }

with test_tabs

test "the example is shown until a menu is pasted" {
  tab = open_tab("/")
  expect tab.texts(css(".menu h1")) == ["Golden Lotus Thai Kitchen"]
  tab.type("Your menu", "Rosa's\n\nSOUPS all 5\nMinestrone\nFish Soup ... 8")
  expect tab.is_visible("Found 2 dishes in 1 section.")
  expect tab.texts(css(".menu h1")) == ["Rosa's"]
  expect tab.texts(css(".menu-line h3")) == ["Minestrone", "Fish Soup"]
  expect tab.texts(css(".menu-price")) == ["5", "8"]
}

test "the menu in README.md gives the page and the list that it shows" {
  menu = """
    Lotus Kitchen

    SOUPS (cup/bowl)
    Tom Yum* ..... 6/10
      lemongrass and lime

    CURRIES - all $14, served with rice
    Green Curry
    Duck Curry ..... $18

    * = spicy
    """
  tab = open_at("Raise", menu)
  tab.click("Choose all")
  tab.click("Next: Download")

  // Each price has its size again, which only a screen reader sees.
  expect words_in(helpers.download(tab, "the menu page", "menu.html"))
    == """
      Lotus Kitchen SOUPS CURRIES
      SOUPS Cup Bowl Tom Yum Cup $6.50 Bowl $10.50 lemongrass and lime Spicy
      CURRIES Served with rice Green Curry $14.95 Duck Curry $18.95
      """.replace("\n", " ")
  expect rows(tab) == [
    "SOUPS,Tom Yum,Cup,6.00,6.50,0.50",
    "SOUPS,Tom Yum,Bowl,10.00,10.50,0.50",
    "CURRIES,Green Curry,,14.00,14.95,0.95",
    "CURRIES,Duck Curry,,18.00,18.95,0.95",
  ]
}

test "the menu outlasts a reload, and starting over can be undone" {
  tab = open_tab("/")
  tab.type("Your menu", "Soup ... 5")
  tab.reload()
  tab.click("Start over")
  expect tab.value("Your menu") == ""
  tab.click("Undo")
  expect tab.value("Your menu") == "Soup ... 5"
}

test "undoing a start over doesn't destroy the menu that was pasted since" {
  tab = open_tab("/")
  tab.type("Your menu", "Soup ... 5")
  tab.click("Start over")
  tab.type("Your menu", "Larb ... 9")
  tab.click("Undo")
  expect tab.value("Your menu") == "Soup ... 5"
  tab.click("Undo")
  expect tab.value("Your menu") == "Larb ... 9"
}

test "whatever Undo replaces, in either tab, can be had back" {
  (first, second) = (open_tab("/"), open_tab("/"))
  first.type("Your menu", "Soup ... 5")
  first.click("Start over")
  var hidden = "Soup ... 5"
  for round in 0..3 {
    typist = each(0, 1)
    shown = "Larb ... {round + 1}"
    if typist == 0 { first.type("Your menu", shown) } else { second.type("Your menu", shown) }
    first.click("Undo")
    expect first.value("Your menu") == hidden and second.value("Your menu") == hidden
    hidden = shown
  }
}

test "a text file can be opened, and any other is explained" {
  tab = open_tab("/")
  tab.add_file("menu.docx", "application/zip", [80, 75, 3, 4, 0, 255])
  tab.add_file("menu.txt", "text/plain", "Soup ... 5\r\nRice ... 2".bytes)
  tab.type("Open a text file", "menu.docx")
  expect tab.has_text(css("[role=alert]"), "That isn't a plain text file.")
  tab.type("Open a text file", "menu.txt")
  expect tab.value("Your menu") == "Soup ... 5\nRice ... 2"
}

test "on a phone every step fits, and the preview opens over it" {
  set_time_limit(120s)
  tab = open_at("Raise", work.sample)
  tab.click("Choose all")
  tab.resize(360, 740)
  for step in Step.all {
    go_to(tab, step.label)
    expect not tab.overflows_horizontally(css("html"))
  }

  tab.click("Preview")
  expect tab.texts(css("dialog .menu h1")) == ["Golden Lotus Thai Kitchen"]
  tab.click("Close")
  expect tab.count(css("dialog")) == 0
}

test "every field of prices shows three of them whole, even once it's corrected" {
  step = each("Dishes", "Sizes", "Extras")
  prices = "28.88  38.88  48.88"
  tab = open_at(step, "PIZZA (S/M/L) all {prices}\nVeggie ... {prices}\nAdd ham ... {prices}")
  tab.resize(1360, 800)
  fields = css("input[aria-label*='rice of']")
  expect tab.count(fields) > 0 and not tab.overflows_horizontally(fields)
  tab.type(css("input[aria-label^='Price of']"), "20.00/30.00/40.00")
  expect not tab.overflows_horizontally(fields)
}

test "work in two tabs at once is kept together" {
  first = open_at("Dishes", "TACOS all 3\nCarnitas\nFish ... 5")
  second = open_tab("/")
  second.type("Your menu", "TACOS all 3\nPollo\nCarnitas\nFish ... 5")
  first.type("Price of Fish", "6")
  go_to(second, "Dishes")
  second.type("Price of Pollo", "4")
  for tab in [first, second] { expect previewed(tab) == ["Pollo 4", "Carnitas 3", "Fish 6"] }
}

test "nothing breaks under random clicks and typing at any step" {
  set_time_limit(120s)
  step = each(Step.all)
  open_at(step.label, "SOUPS cup/bowl all 5/8\nTom Yum*\n  add egg 1\nWonton ... 7")
    .run_random_steps(25)
}
