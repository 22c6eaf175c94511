import test_tabs { css }
import ../helpers { open_at, previewed }

with test_tabs

test "a line that was taken for a dish can be made a heading, whose price is then shared" {
  tab = open_at("Sections", "Noodle Bowls ... 12\nBeef Pho\nDuck Pho ... 15")
  expect previewed(tab) == ["Noodle Bowls 12", "Duck Pho 15"]
  tab.type("What is “Noodle Bowls ... 12”?", "Section")
  expect previewed(tab) == ["Beef Pho 12", "Duck Pho 15"]
  expect tab.is_visible("Shared by 1 of 2 dishes. A dish's own price always wins.")
}

test "a shared price can be corrected, mistyped and put back" {
  tab = open_at("Sections", "TACOS all 3\nCarnitas\nFish ... 5")
  tab.type("Shared price of TACOS", "4")
  expect previewed(tab) == ["Carnitas 4", "Fish 5"]
  tab.type("Shared price of TACOS", "4x")
  expect tab.is_visible("That price can't be read. Type it like 9.50 or 9/13.")
  expect previewed(tab) == ["Fish 5"]
  tab.click("Undo: Shared price of TACOS")
  expect previewed(tab) == ["Carnitas 3", "Fish 5"]
}

test "a line that's left out stays out when the text around it changes" {
  tab = open_at("Sections", "TACOS all 3\nCarnitas\nFish ... 5")
  tab.type("What is “Carnitas”?", "Leave out")
  expect tab.is_visible("No dish uses this price, so it won't be shown.")
  tab.click("Back")
  tab.type("Your menu", "TACOS all 3\nPollo\nCarnitas\nFish ... 6")
  expect previewed(tab) == ["Pollo 3", "Fish 6"]
}

test "a step says so when there's no menu" {
  tab = open_at("Sections", "")
  tab.click("Paste your menu")
  expect tab.is_disabled("Next: Sections") and tab.count(css("textarea")) == 1
}

test "a line with a clock time is a note, until the owner makes it a dish" {
  tab = open_at("Sections", "BRUNCH all 9\nPancakes until 11am\nOmelet\n\nOpen Daily 7am - 2pm")
  expect previewed(tab) == ["Omelet 9"]
  expect tab.texts(css(".menu-note, .menu-foot p"))
    == ["Pancakes until 11am", "Open Daily 7am - 2pm"]
  tab.type("What is “Pancakes until 11am”?", "Dish")
  expect previewed(tab) == ["Pancakes until 11am 9", "Omelet 9"]
}
