import test_tabs { css, open_tab }
import ../helpers { go_to, new_prices, open_at, previewed }

with test_tabs

const curries = """
  CURRIES all 14
  Green Curry
  Red Curry
  Duck Curry ... 18
  Add roti 3

  DRINKS
  Tea ... 4
    a refill is 1.50 more at dinner
  Wine ... MP
  """

test "nothing changes until a price is chosen, and a shared price leaves a dish's own alone" {
  tab = open_at("Raise", curries)
  expect tab.is_visible("0 prices on the page will change.")
  expect tab.texts(css(".before")) == ["14", "18", "3", "4"]
  tab.click("Shared by Green Curry, Red Curry")
  expect new_prices(tab) == ["14.95"]
  expect tab.is_visible("2 prices on the page will change.")
  expect previewed(tab)
    == ["Green Curry 14.95", "Red Curry 14.95", "Duck Curry 18.00", "Tea 4.00", "Wine Market price"]
  expect tab.has_text(css(".alert"), "check these yourself: “a refill is 1.50 more at dinner”.")
}

test "the new prices follow the size of the raise, the endings and the rounding" {
  tab = open_at("Raise", curries)
  tab.click("Choose all")
  tab.type("Raise by", "10")
  expect new_prices(tab) == ["15.50", "19.95", "3.50", "4.50"]
  tab.click(".50")
  expect new_prices(tab) == ["15.95", "19.95", "3.95", "4.95"]
  tab.type("Then round", "To the nearest ending")
  expect new_prices(tab) == ["14.95", "19.95", "3.95", "4.95"]
  tab.click("Amount")
  tab.type("Raise by", "1.25")
  tab.type("Another ending", ".30")
  tab.click("Add")
  expect new_prices(tab) == ["15.30", "19.30", "4.30", "5.30"]
  expect tab.texts(css(".menu-extras li")) == ["Add roti +4.30"]
}

test "choosing twice doesn't raise twice, and a section can be taken back out" {
  tab = open_at("Raise", curries)
  tab.click("Choose all")
  tab.click("Choose all")
  tab.click("Choose none in CURRIES")
  tab.reload()
  expect previewed(tab)[2..4] == ["Duck Curry 18.00", "Tea 4.50"]
}

test "a raise that makes no sense changes nothing" {
  tab = open_at("Raise", curries)
  tab.click("Tea")
  for typed in ["-5", "500", "lots", ""] {
    tab.type("Raise by", typed)
    expect new_prices(tab) == ["4.50"]
  }
}

test "a price that stays in a name is pointed out" {
  tab = open_at("Dishes", "Pho $12, with beef ..... 14")
  expect previewed(tab) == []
  tab.type("Price of Pho $12", "14")
  go_to(tab, "Raise")
  tab.click("Choose all")
  expect tab.has_text(css(".alert"), "check these yourself: “Pho $12”.")
}

test "a raise that's changed in another tab is the one that's shown" {
  (first, second) = (open_at("Raise", curries), open_tab("/"))
  go_to(second, "Raise")
  second.type("Raise by", "50")
  expect first.value("Raise by").to_float() == 50.0
}

test "whichever tab sets the raise, both show the one that their prices have" {
  set_time_limit(120s)
  (first, second) = (open_at("Raise", "Soup ... 100"), open_tab("/"))
  go_to(second, "Raise")
  for target in ["Choose all", ".50", ".95", each("Percent", "Amount")] { first.click(target) }
  for by in [7, 50, 7] {
    if each(true, false) { second.type("Raise by", "{by}") } else { first.type("Raise by", "{by}") }
    for tab in [first, second] { expect tab.value("Raise by").to_float() == F64(by) }
    expect new_prices(first) == ["{100 + by}"] == new_prices(second)
  }
}

test "pence can be typed in a field and raised, and are pointed out in a sentence" {
  tab = open_at("Dishes", "SIDES - all £3\nNaan\nPoppadom 80p\n  a second is 50p at lunch")
  tab.type("Price of Naan", "95p")
  expect previewed(tab) == ["Naan £0.95", "Poppadom £0.80"]
  go_to(tab, "Raise")
  tab.click("Poppadom")
  expect new_prices(tab) == ["£0.95"]
  expect tab.has_text(css(".alert"), "check these yourself: “a second is 50p at lunch”.")
}
