// What the owner sees when she types a new price herself.
import test_tabs { BrowserTab, css, open_tab }
import ../helpers { download, go_to, new_prices, open_at, paste_over, previewed, rows, words_in }
import ../output/money { Currency }

with test_tabs

const egg_roll = "New price of Egg Roll"
const sauce = "New price of Add sauce"

const starters = """
  STARTERS
  Egg Roll ..... 1.95
  Satay ..... 9.50
  add sauce +1

  SOUPS (cup/bowl)
  Tom Yum ..... 6/10
  """

// It's raised by 5 percent, up to .50 or .95.
fn all_chosen(menu: Str) -> BrowserTab {
  tab = open_at("Raise", "Lotus\n\n{menu}")
  tab.click("Choose all")
  tab
}

fn with_two_typed() -> BrowserTab {
  tab = all_chosen(starters)
  tab.type(egg_roll, "2.10")
  tab.type(sauce, "1.10")
  tab
}

fn notes(tab: BrowserTab) -> List<Text> { tab.texts(css(".prices .note")).filter(it => it != "") }

fn extras(tab: BrowserTab) -> List<Text> { tab.texts(css(".menu-extras li")) }

fn kept_text(tab: BrowserTab) -> Text {
  go_to(tab, "Download")
  tab.click("Keep the new prices")
  download(tab, "my typed menu", "menu.txt").trim_prefix("Lotus\n\n")
}

test "typed prices are marked as her own, and are on the page and in the list" {
  tab = with_two_typed()
  expect new_prices(tab) == ["2.10", "10.50", "1.10", "6.50/10.50"]
  expect notes(tab) == ["Your own", "Your own"]
  expect rows(tab) == [
    "STARTERS,Egg Roll,,1.95,2.10,0.15",
    "STARTERS,Satay,,9.50,10.50,1.00",
    "STARTERS,Add sauce,,1.00,1.10,0.10",
    "SOUPS,Tom Yum,Cup,6.00,6.50,0.50",
    "SOUPS,Tom Yum,Bowl,10.00,10.50,0.50",
  ]

  expect words_in(download(tab, "the menu page", "menu.html")).ends_with(
    "Egg Roll 2.10 Satay 10.50 Add sauce +1.10 SOUPS Cup Bowl Tom Yum Cup 6.50 Bowl 10.50"
  )
}

test "they stay through another raise, a new line, Choose all and a reload" {
  tab = with_two_typed()
  tab.type("Raise by", "20")
  paste_over(tab, "Lotus\n\n{starters.replace("Egg Roll", "Wings ..... 9\nEgg Roll")}")
  go_to(tab, "Raise")
  tab.click("Choose all")
  tab.reload()
  expect previewed(tab)
    == ["Wings 10.95", "Egg Roll 2.10", "Satay 11.50", "Tom Yum Cup 7.50 Bowl 12.50"]
  expect extras(tab) == ["Add sauce +1.10"]
}

test "only the bowl can be raised, and keeping writes her prices until it's undone" {
  tab = with_two_typed()
  tab.type("New price of Tom Yum", "6/11")
  expect rows(tab).filter(row => row.contains("Tom Yum")) == ["SOUPS,Tom Yum,Bowl,10.00,11.00,1.00"]
  expect kept_text(tab).lines().filter(line => line.bytes.any(c => c.is_digit()))
    == ["Egg Roll ..... 2.10", "Satay ..... 10.50", "add sauce +1.10", "Tom Yum ..... 6/11"]

  is_undone = each(false, true)
  if is_undone { tab.click("Undo keeping") }
  go_to(tab, "Raise")
  tab.click("Choose all")
  expect new_prices(tab)
    == if is_undone {
      ["2.10", "10.50", "1.10", "6/11"]
    } else {
      ["2.50", "11.50", "1.50", "6.50/11.95"]
    }
}

test "one that's too low or can't be read is explained, and the calculated price is used" {
  tab = with_two_typed()
  for (typed, note, price) in [
    ("1.50", "This is below the price now, so 2.50 is used.", "2.50"),
    ("cheap", "This can't be read, so 2.50 is used.", "2.50"),
    ("2/3", "This row needs 1 price, so 2.50 is used.", "2.50"),
    ("MP", "A dash or a market price can't be added or taken away here, so 2.50 is used.", "2.50"),
    ("$2.25", "Your own", "2.25"),
  ] {
    tab.type(egg_roll, typed)
    expect notes(tab) == [note, "Your own"] and tab.value(egg_roll) == typed
    expect previewed(tab)[0] == "Egg Roll {price}"
    expect (tab.attribute(egg_roll, "aria-invalid") == "true") == (price == "2.50")
  }
}

test "erasing one brings back the calculated price, and unchoosing its row forgets it" {
  tab = with_two_typed()
  tab.type(egg_roll, each("", "  "))
  expect previewed(tab)[0] == "Egg Roll 2.50"
  tab.click("Add sauce")
  expect extras(tab) == ["Add sauce +1.00"]
  tab.click("Add sauce")
  expect extras(tab) == ["Add sauce +1.50"]
  expect new_prices(tab) == ["2.50", "10.50", "1.50", "6.50/10.50"] and notes(tab) == []
}

test "a shared one goes to each dish that shares it" {
  tab = all_chosen("CURRIES - all $14, served with rice\nGreen Curry\nRed Curry")
  tab.type("New price of Shared by Green Curry, Red Curry", "15.25")
  expect previewed(tab) == ["Green Curry $15.25", "Red Curry $15.25"]
  expect rows(tab)
    == ["CURRIES,Green Curry,,14.00,15.25,1.25", "CURRIES,Red Curry,,14.00,15.25,1.25"]
}

test "one may be typed in pence, and is kept in pence" {
  tab = all_chosen("SIDES\nNaan ..... £2.75\nPoppadom ..... 80p")
  tab.type("New price of Poppadom", "85p")
  expect kept_text(tab) == "SIDES\nNaan ..... £2.95\nPoppadom ..... 85p"
}

test "she can erase the calculated price and type her own, a key at a time" {
  tab = all_chosen(starters)
  for key in ["end", "backspace", "backspace", "backspace", "backspace"] {
    tab.press_in(egg_roll, key)
  }

  expect tab.value(egg_roll) == "" and tab.attribute(egg_roll, "placeholder") == "2.50"
  for key in ["2", ".", "1", "0", "tab", "tab", "tab"] { tab.press(key) }
  expect new_prices(tab) == ["2.10", "10.50", "1.50", "6.50/10.50"] and notes(tab) == ["Your own"]
}

test "she can change one size of what's calculated, in any currency" {
  set_time_limit(120s)
  tab = all_chosen("PIZZA\nHam ..... free/-/10/MP/20")
  go_to(tab, "Download")
  tab.type("Write prices as", each(Currency.all).label)
  go_to(tab, "Raise")
  field = "New price of Ham (held)"
  tab.type(field, tab.value(field).replace("21", "22"))
  expect notes(tab) == ["Your own"]
  expect kept_text(tab) == "PIZZA\nHam ..... free/-/10.50/MP/22.50"
}

test "what's typed in two tabs is kept together" {
  (first, second) = (with_two_typed(), open_tab("/"))
  go_to(second, "Raise")
  second.type("New price of Satay", "9.75")
  first.type(sauce, "1.20")
  second.type(egg_roll, "2.15")
  for tab in [first, second] {
    expect new_prices(tab) == ["2.15", "9.75", "1.20", "6.50/10.50"]
  }
}

test "the field shows three prices whole, and its note, on a phone too" {
  tab = all_chosen("PIZZA (S/M/L)\nVeggie ..... 28,88 € / 38,88 € / 48,88 €")
  tab.resize(each(360, 620, 1360), 800)
  expect not tab.overflows_horizontally("New price of Veggie")
  tab.type("New price of Veggie", "30")
  expect notes(tab).size == 1 and not tab.overflows_horizontally(css(".prices .note"))
  expect not tab.overflows_horizontally(css("html"))
}
