import test_tabs { css, role }
import ../helpers { dishes, go_to, open_at }

with test_tabs

const salads = "SALADS\nLarb* ^ ... 9\nPapaya* ... 8\nTofu ... 7\n  vegan, or with egg ^\n\n* spicy"

test "a symbol means what the typed key says, and nothing if it doesn't say" {
  tab = open_at("Symbols", salads)
  expect (tab.value("Meaning of *"), tab.value("Meaning of ^")) == ("Spicy", "")
  expect tab.texts(css(".uses")) == [
    "On Larb, Papaya.",
    "On Larb. It's also in the description of Tofu, where it stays as typed.",
  ]
  expect tab.texts(css(".step-count")) == ["1 to review"]
  expect tab.texts(css(".menu-symbol")) == ["^"]
  expect tab.texts(css(".menu-label")) == ["Spicy", "Spicy"]
  expect tab.count(css(".menu-foot")) == 0
}

test "an explained symbol joins the key, and can be a label or be left off" {
  tab = open_at("Symbols", salads)
  tab.type("Meaning of ^", "raw")
  tab.click(role(:option, "May be served raw or undercooked"))
  expect tab.texts(css(".menu-foot dd")) == ["May be served raw or undercooked"]
  expect tab.count(css(".step-count")) == 0

  tab.type("Meaning of ^", "Raw")
  tab.press("escape")
  tab.type("How ^ is shown", "Label beside the dish")
  tab.type("How * is shown", "Leave off")
  expect tab.texts(css(".menu-label")) == ["Raw"]
  expect tab.texts(css(".menu-foot dd")) == ["Raw"]
  expect tab.count(css(".menu-symbol")) == 0
}

test "retyping the key beats an earlier explanation" {
  tab = open_at("Symbols", salads)
  tab.type("Meaning of *", "Hot")
  go_to(tab, "Paste")
  tab.type("Your menu", salads.replace("* spicy", "* has nuts"))
  expect tab.texts(css(".menu-label")) == ["Has nuts", "Has nuts"]
}

test "words such as vegan make no symbols" {
  tab = open_at("Symbols", "Vegan Burger - gluten free, spicy ... 9")
  expect tab.has_text(css(".empty"), "No symbols were found") and tab.count(css(".menu-label")) == 0
}

test "signs and capitals that the key explains are listed with their dishes" {
  mains = "MAINS\nSatay~ ..... 12\nPad Thai V ..... 11\nLarb° ..... 10\nEgg Roll (1) ..... 3"
  tab = open_at("Symbols", "Lotus\n\n{mains}\n\n~ = contains peanuts\nV = vegan\n° = spicy")
  expect tab.texts(css(".sign")) == ["~", "V", "°"]
  expect tab.texts(css(".uses")) == ["On Satay.", "On Pad Thai.", "On Larb."]
  expect tab.texts(css(".menu-label")) == ["Contains peanuts", "Vegan", "Spicy"]
}

test "letters that stay in a name can be explained, and mark it once they're in its field" {
  tab = open_at("Symbols", "Lotus\n\nMAINS\nChicken or Tofu (V) ..... 12")
  expect tab.texts(css(".uses"))
    == ["It marks no dish. It's also in the name of Chicken or Tofu (V), where it stays as typed."]
  tab.type("Meaning of V", "Plant based")
  tab.press("escape")
  tab.type("How V is shown", "Label beside the dish")
  expect tab.texts(css(".menu-foot dd")) == ["Plant based"] and tab.count(css(".menu-label")) == 0

  go_to(tab, "Dishes")
  tab.type("Symbols of Chicken or Tofu (V)", "V")
  expect tab.texts(css(".menu-label")) == ["Plant based"]
}

test "a dish that's typed NOT GF says so and has no label, and NOT needs no explaining" {
  desserts = "DESSERTS\nCheesecake NOT GF ..... 5\nCake (NOT GF) ..... 5\nBrownie GF ..... 4"
  tab = open_at("Symbols", "Lotus\n\n{desserts}\n\nGF = gluten free")
  expect dishes(tab) == ["Cheesecake NOT GF 5", "Cake (NOT GF) 5", "Brownie 4 Gluten free"]
  expect tab.count(css(".uses")) == 1 and tab.value("Meaning of GF") == "Gluten free"
}
