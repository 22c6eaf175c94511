// What the owner sees of her work when she changes her text.
import test_tabs { BrowserTab, css }
import ./helpers { open_at }

with test_tabs

fn go_to(tab: BrowserTab, step: Str) { tab.click(css("[role=tab]", showing: step)) }

fn dishes(tab: BrowserTab) -> List<Text> { tab.texts(css(".menu-dish")) }

fn raise_all_by_1(tab: BrowserTab) {
  go_to(tab, "Raise")
  for target in ["Choose all", ".50", ".95", "Amount"] { tab.click(target) }
  tab.type("Raise by", "1")
}

// Pastes a new version over the old one in a single change, and goes to the last step.
fn paste_over(tab: BrowserTab, menu: Str) {
  go_to(tab, "Paste")
  tab.press_in("Your menu", "control+a")
  if menu == "" { tab.press("backspace") } else { tab.paste("Your menu", menu) }
  go_to(tab, "Download")
}

test "a price that's retyped on the line under its dish isn't raised" {
  menu = "Lotus\n\nPIZZA\nHawaiian\nham, pineapple 18\nCheese ..... 12"
  tab = open_at("Raise", menu)
  raise_all_by_1(tab)
  expect dishes(tab) == ["Hawaiian 19 ham, pineapple", "Cheese 13"]
  paste_over(tab, menu.replace("18", "19"))
  expect dishes(tab) == ["Hawaiian 19 ham, pineapple", "Cheese 13"]
}

const starters = """
  Lotus

  STARTERS
  Spring Rolls ..... 6
  Chiken Satay ..... 8
  Wings ..... 9

  † = contains nuts
  """

// The satay has a nut warning, and every price is raised by 1.
fn worked_on_starters() -> BrowserTab {
  tab = open_at("Dishes", starters)
  tab.type("Symbols of Chiken Satay", "†")
  raise_all_by_1(tab)
  tab
}

fn notices(tab: BrowserTab) -> List<Text> { tab.texts(css(".reminder p")) }

test "a symbol that goes with its line is named at the last step, until it's back" {
  tab = worked_on_starters()
  paste_over(
    tab,
    starters.replace("Spring Rolls ..... 6\nChiken Satay ..... 8", "Fish Cakes ..... 7"),
  )
  expect dishes(tab) == ["Fish Cakes 7", "Wings 10"]
  expect notices(tab) == ["Chiken Satay's † is no longer on the menu."]

  paste_over(tab, starters)
  expect dishes(tab) == ["Spring Rolls 7", "Chiken Satay 9 Contains nuts", "Wings 10"]
  expect notices(tab) == []
}

test "whatever takes a symbol from a heading, a dish or an extra, the last step names both" {
  set_time_limit(120s)
  menu = "Lotus\n\nGRILL\nSatay ..... 8\n  add sauce 1\n\n† = contains nuts\n* = spicy"
  (step, name, typed) = each(
    ("Sections", "GRILL", "GRILL"),
    ("Dishes", "Satay", "Satay"),
    ("Extras", "Add sauce", "sauce"),
  )
  tab = open_at(step, menu)
  tab.type("Symbols of {name}", "†")
  without_line = menu.lines().filter(line => not line.contains(typed)).join("\n")
  for text in ["", without_line, menu.replace(typed, "{typed}*"), menu.replace(typed, "{typed}S")] {
    paste_over(tab, text)
    expect notices(tab).count(notice => notice.contains(name) and notice.contains("†")) == 1
    paste_over(tab, menu)
    expect notices(tab) == []
  }
}
