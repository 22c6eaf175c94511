// What the owner sees of her work when she changes her text.
import test_tabs { BrowserTab, open_tab }
import ../helpers {
  dishes, download, go_to, notices, open_at, paste_over, raise_by, rows, words_in,
}

with test_tabs

test "a price that's retyped on the line under its dish isn't raised" {
  menu = "Lotus\n\nPIZZA\nHawaiian\nham, pineapple 18\nCheese ..... 12"
  tab = open_at("Raise", menu)
  raise_by(tab, "Choose all", "1")
  expect dishes(tab) == ["Hawaiian 19 ham, pineapple", "Cheese 13"]
  paste_over(tab, menu.replace("18", "19"))
  expect dishes(tab) == ["Hawaiian 19 ham, pineapple", "Cheese 13"]
}

const starters = """
  Lotus

  STARTERS
  Spring Rolls ..... 6
  Chiken Satay ..... 8
  Wings ..... 9

  † = contains nuts
  """

// The satay has a nut warning, and every price is raised by 1.
fn worked_on_starters() -> BrowserTab {
  tab = open_at("Dishes", starters)
  tab.type("Symbols of Chiken Satay", "†")
  raise_by(tab, "Choose all", "1")
  tab
}

test "a symbol that goes with its line is named at the last step, until it's back" {
  tab = worked_on_starters()
  paste_over(
    tab,
    starters.replace("Spring Rolls ..... 6\nChiken Satay ..... 8", "Fish Cakes ..... 7"),
  )
  expect dishes(tab) == ["Fish Cakes 7", "Wings 10"]
  expect notices(tab) == ["Chiken Satay's † is no longer on the menu."]

  paste_over(tab, starters)
  expect dishes(tab) == ["Spring Rolls 7", "Chiken Satay 9 Contains nuts", "Wings 10"]
  expect notices(tab) == []
}

test "whatever takes a symbol from a heading, a dish or an extra, the last step names both" {
  set_time_limit(120s)
  menu = "Lotus\n\nGRILL\nSatay ..... 8\n  add sauce 1\n\n† = contains nuts\n* = spicy"
  (step, name, typed) = each(
    ("Sections", "GRILL", "GRILL"),
    ("Dishes", "Satay", "Satay"),
    ("Extras", "Add sauce", "sauce"),
  )
  tab = open_at(step, menu)
  tab.type("Symbols of {name}", "†")
  without_line = menu.lines().filter(line => not line.contains(typed)).join("\n")
  for text in ["", without_line, menu.replace(typed, "{typed}*"), menu.replace(typed, "{typed}S")] {
    paste_over(tab, text)
    expect notices(tab).count(notice => notice.contains(name) and notice.contains("†")) == 1
    paste_over(tab, menu)
    expect notices(tab) == []
  }
}

test "fixing a typo keeps the warning and the raise, and says so until that's dismissed" {
  tab = worked_on_starters()
  paste_over(tab, starters.replace("Chiken", "Chicken"))
  expect dishes(tab) == ["Spring Rolls 7", "Chicken Satay 9 Contains nuts", "Wings 10"]
  tab.click("Download the menu page")
  tab.click("Download the price changes")
  expect words_in(tab.downloads()[0].text()).contains("Chicken Satay 9 Contains nuts")
  expect tab.downloads()[1].text().lines().has("STARTERS,Chicken Satay,,8.00,9.00,1.00")

  notice = "The † given to Chiken Satay is now on Chicken Satay."
  expect notices(tab) == [notice]
  tab.reload()
  go_to(tab, "Download")
  expect notices(tab) == [notice]
  tab.click("Dismiss: {notice}")
  expect notices(tab) == []
  tab.reload()
  go_to(tab, "Download")
  expect notices(tab) == [] and dishes(tab)[1] == "Chicken Satay 9 Contains nuts"
}

test "a dish whose price is retyped keeps its warning, and isn't raised" {
  tab = worked_on_starters()
  paste_over(tab, starters.replace("8", "10"))
  expect dishes(tab) == ["Spring Rolls 7", "Chiken Satay 10 Contains nuts", "Wings 10"]
  expect notices(tab) == []
  expect rows(tab) == ["STARTERS,Spring Rolls,,6.00,7.00,1.00", "STARTERS,Wings,,9.00,10.00,1.00"]
}

test "a typo that's fixed in one tab keeps the work of another, and either can dismiss the notice" {
  (first, second) = (worked_on_starters(), open_tab("/"))
  paste_over(second, starters.replace("Chiken", "Chicken"))
  go_to(first, "Download")
  for tab in [first, second] {
    expect dishes(tab)[1] == "Chicken Satay 9 Contains nuts" and notices(tab).size == 1
  }

  first.click("Dismiss: {notices(first)[0]}")
  expect notices(second) == []
}

test "a dish that's typed at the start of a line, before Enter, takes none of its work" {
  set_time_limit(120s)
  menu = starters.replace("Chiken ", "")
  tab = open_at("Dishes", menu)
  tab.type("Symbols of Satay", "†")
  raise_by(tab, "Choose all", "1")
  go_to(tab, "Paste")
  tab.press_in("Your menu", "control+home")
  for _ in 0..4 { tab.press("down") }
  for key in "Soup ..... 5".chars {
    tab.press(if key == ' ' { "space" } else { "{key}" })
  }

  tab.press("enter")
  expect tab.value("Your menu") == menu.replace("Satay", "Soup ..... 5\nSatay")
  go_to(tab, "Download")
  expect dishes(tab) == ["Spring Rolls 7", "Soup 5", "Satay 9 Contains nuts", "Wings 10"]
  expect notices(tab) == []
}

// Puts the caret in the text, after the first `before` on the line that starts with it.
fn click_after(tab: BrowserTab, before: Str) {
  go_to(tab, "Paste")
  line = tab.value("Your menu").lines().find_where(it => it.starts_with(before))
    else panic("it's in the text")
  tab.press_in("Your menu", "control+home")
  for _ in 0..line { tab.press("down") }
  for _ in 0..before.size { tab.press("right") }
}

test "a dish keeps its price when its line is split and joined, and stays out if it's left out" {
  set_time_limit(120s)
  duck = "Duck Curry - pineapple and basil"
  menu = "Lotus\n\nCURRIES - all $14\nGreen Curry\n{duck}\nRed Curry"
  tab = open_at("Dishes", menu)
  tab.type("Price of Duck Curry", "18")
  click_after(tab, "Duck Curry")
  for (key, text) in [("enter", menu.replace("Curry -", "Curry\n -")), ("backspace", menu)] {
    tab.press(key)
    expect tab.value("Your menu") == text
    expect dishes(tab) == ["Green Curry $14", "Duck Curry $18 pineapple and basil", "Red Curry $14"]
  }

  go_to(tab, "Sections")
  tab.type("What is “{duck}”?", "Leave out")
  click_after(tab, "Duck Curry")
  tab.press("enter")
  expect dishes(tab) == ["Green Curry $14", "Red Curry $14"]
}

test "a typed new price stays when its dish's description goes to the next line" {
  set_time_limit(120s)
  tab = open_at(
    "Raise",
    "Lotus\n\nSTARTERS\nEgg Roll ..... 1.95 - pork and cabbage\nSatay ..... 9.50",
  )
  tab.click("Choose all")
  tab.type("New price of Egg Roll", "2.10")
  click_after(tab, "Egg Roll ..... 1.95")
  tab.press("enter")
  expect dishes(tab) == ["Egg Roll 2.10 pork and cabbage", "Satay 10.50"]
  go_to(tab, "Download")
  expect rows(tab) == ["STARTERS,Egg Roll,,1.95,2.10,0.15", "STARTERS,Satay,,9.50,10.50,1.00"]
}

test "a dish's work and its extra's outlast typing in front, a reload, two Enters and keeping" {
  set_time_limit(120s)
  satay = "Satay ..... 8 - pork (add sauce 1)"
  menu = "Lotus\n\nGRILL\nRibs ..... 6\n{satay}\nWings ..... 9\n\n† = contains nuts"
  tab = open_at("Dishes", menu)
  tab.type("Symbols of Satay", "†")
  go_to(tab, "Raise")
  tab.click("Choose all")
  tab.type("New price of Satay: Add sauce", "1.10")
  paste_over(tab, menu.replace("Satay", "Pho ..... 5Satay"))
  tab.reload()
  for before in ["Pho ..... 5", "Satay ..... 8"] {
    click_after(tab, before)
    tab.press("enter")
  }

  go_to(tab, "Download")
  expect dishes(tab)
    == ["Ribs 6.50", "Pho 5.00", "Satay 8.50 pork Contains nuts Add sauce +1.10", "Wings 9.50"]
  expect notices(tab) == []
  tab.click("Keep the new prices")
  expect download(tab, "my typed menu", "menu.txt").lines()[3..8] == [
    "Ribs ..... 6.50",
    "Pho ..... 5",
    "Satay ..... 8.50",
    " - pork (add sauce 1.10)",
    "Wings ..... 9.50",
  ]
}
