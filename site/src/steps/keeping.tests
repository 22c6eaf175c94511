// What the owner sees when she keeps her new prices.
import test_tabs { BrowserTab, css, open_tab }
import ../helpers { dishes, download, go_to, notices, open_at, paste_over, raise_by, rows }

with test_tabs

fn typed_menu(tab: BrowserTab) -> Text { download(tab, "my typed menu", "menu.txt") }

// Every test of keeping checks that the diners' page is the same file afterwards.
fn keep(tab: BrowserTab) {
  go_to(tab, "Download")
  page = download(tab, "the menu page", "menu.html")
  tab.click("Keep the new prices")
  expect download(tab, "the menu page", "menu.html") == page
  expect not tab.is_visible("Keep the new prices")
}

const lotus = """
  Lotus

  STARTERS
  Spring Rolls ........ 6
  Satay† ..... 9.50
  add two skewers +4

  SOUPS (cup/bowl)
  Tom Yum ..... 6/10

  † = contains nuts
  """

const raised_lotus = """
  Lotus

  STARTERS
  Spring Rolls ........ 6.50
  Satay† ..... 10.50
  add two skewers +4.50

  SOUPS (cup/bowl)
  Tom Yum ..... 6.50/10.50

  † = contains nuts
  """

const five_rows: List<Text> = [
  "STARTERS,Spring Rolls,,6.00,6.50,0.50",
  "STARTERS,Satay,,9.50,10.50,1.00",
  "STARTERS,Add two skewers,,4.00,4.50,0.50",
  "SOUPS,Tom Yum,Cup,6.00,6.50,0.50",
  "SOUPS,Tom Yum,Bowl,10.00,10.50,0.50",
]

const kept_list = "This is the list from the raise that you last kept."

// It's raised by 5 percent, up to .50 or .95.
fn kept_lotus() -> BrowserTab {
  tab = open_at("Raise", lotus)
  tab.click("Choose all")
  keep(tab)
  tab
}

test "the new prices go into the text, and their list outlasts a reload" {
  set_time_limit(120s)
  tab = open_at("Download", lotus)
  expect not tab.is_visible("Keep the new prices")
  go_to(tab, "Raise")
  tab.click("Choose all")
  go_to(tab, "Download")
  expect rows(tab) == five_rows
  expect not tab.is_visible(kept_list) and not tab.is_visible("Download my typed menu")

  keep(tab)
  expect typed_menu(tab) == raised_lotus and rows(tab) == five_rows
  tab.reload()
  expect tab.value("Your menu") == raised_lotus
  go_to(tab, "Raise")
  expect tab.count(css(".prices input")) == 4 and tab.count(css(".prices input:checked")) == 0
  go_to(tab, "Download")
  expect rows(tab) == five_rows and tab.is_visible(kept_list)
  expect tab.texts(css(".changes td")).filter(text => text != "")[..5]
    == ["Spring Rolls", "STARTERS", "6.00", "6.50", "+0.50"]
}

test "the next raise starts from the kept prices, and keeping it can be undone" {
  set_time_limit(120s)
  tab = kept_lotus()
  raise_by(tab, "Spring Rolls", "0.50")
  go_to(tab, "Download")
  expect rows(tab) == ["STARTERS,Spring Rolls,,6.50,7.00,0.50"] and not tab.is_visible(kept_list)
  keep(tab)
  expect typed_menu(tab) == raised_lotus.replace("........ 6.50", "........ 7.00")

  tab.reload()
  go_to(tab, "Download")
  tab.click("Undo keeping")
  expect typed_menu(tab) == raised_lotus and not tab.is_visible("Undo keeping")
  go_to(tab, "Raise")
  expect tab.texts(css(".prices label:has(:checked)")) == ["Spring Rolls"]
  tab.click("Choose none")
  go_to(tab, "Download")
  expect rows(tab) == five_rows and tab.is_visible(kept_list)
}

test "a raise of only held prices can be kept" {
  set_time_limit(120s)
  tab = open_at("Raise", "SOUPS\nPho ..... 4\nWonton ..... 5/8")
  raise_by(tab, "Wonton (held)", "1")
  keep(tab)
  expect typed_menu(tab) == "SOUPS\nPho ..... 4\nWonton ..... 6/9"
  expect tab.is_visible("The raise that you last kept changed no price on the page.")
}

test "a raise that can't be kept says so" {
  set_time_limit(120s)
  tab = open_at("Raise", "GRILL\nThe Ranch ..... 999999")
  tab.click("Choose all")
  go_to(tab, "Download")
  tab.click("Keep the new prices")
  expect tab.is_visible("Nothing was changed, since a price of a million or more can't be kept.")
}

test "the kept list stays when the text is erased, and goes with Start over" {
  set_time_limit(120s)
  tab = kept_lotus()
  go_to(tab, "Paste")
  tab.type("Your menu", "")
  go_to(tab, "Download")
  expect rows(tab) == five_rows
  go_to(tab, "Paste")
  tab.paste("Your menu", lotus)
  tab.click("Start over")
  tab.paste("Your menu", lotus)
  go_to(tab, "Download")
  expect tab.is_visible("No prices were raised, so there's nothing to list.")
  expect not tab.is_visible("Download my typed menu")
}

test "a corrected price is listed to change by hand, until it's retyped or dismissed" {
  set_time_limit(120s)
  menu = "Lotus\n\nGRILL\nChiken ..... 8\nRibs ..... 12\nSteak ..... 1O\n\n† = contains nuts"
  tab = open_at("Dishes", menu)
  tab.type("Name of Chiken", "Chicken")
  tab.type("Symbols of Chiken", "†")
  tab.type("Price of Steak", "10")
  raise_by(tab, "Choose all", "1")
  keep(tab)
  tab.reload()
  go_to(tab, "Download")
  text = typed_menu(tab)
  expect text == menu.replace("8", "9").replace("12", "13")
  notice = "In your text, change Steak (GRILL) by hand, from 10 to 11."
  expect notices(tab) == [notice]
  expect dishes(tab) == ["Chicken 9 Contains nuts", "Ribs 13", "Steak 11"]

  if each(true, false) {
    paste_over(tab, text.replace("1O", "11"))
  } else {
    tab.click("Dismiss: {notice}")
  }

  expect notices(tab) == [] and dishes(tab) == ["Chicken 9 Contains nuts", "Ribs 13", "Steak 11"]
}

test "the second of two namesakes is listed, and both keep their names" {
  set_time_limit(120s)
  menu = "Lotus\n\nBOWLS\nChicken 12\nwith rice\nChicken 12\nwith noodles"
  tab = open_at("Raise", menu)
  raise_by(tab, css(".prices tr:has(label) + tr label"), "1")
  keep(tab)
  expect dishes(tab) == ["Chicken 12 with rice", "Chicken 13 with noodles"]
  expect notices(tab) == ["In your text, change Chicken (BOWLS) by hand, from 12 to 13."]
  expect typed_menu(tab) == menu

  // The focus goes up to the notice, which may be off the screen.
  for button in ["Undo keeping", "Keep the new prices"] { tab.click(button) }
  expect tab.is_focused(css("#step-title"))
}

test "any other change ends the undo, in either tab, and a click that changes nothing doesn't" {
  set_time_limit(120s)
  (first, second) = (kept_lotus(), open_tab("/"))
  go_to(second, "Raise")
  second.click("Choose none")
  expect first.is_visible("Undo keeping")

  (step, control) =
    each(("Raise", "Satay"), ("Raise", ".95"), ("Download", "Evening"), ("Paste", "Start over"))
  go_to(second, step)
  second.click(control)
  if control == "Start over" { second.click("Undo") }
  expect first.is_visible("Download my typed menu") and not first.is_visible("Undo keeping")
}

test "a raise that's kept in one tab is gone from another, which can undo that" {
  set_time_limit(120s)
  (first, second) = (open_at("Raise", lotus), open_tab("/"))
  first.click("Choose all")
  go_to(second, "Download")
  keep(first)
  expect not second.is_visible("Keep the new prices") and dishes(second) == dishes(first)
  second.click("Undo keeping")
  expect first.is_visible("Keep the new prices") and rows(first) == five_rows
  expect not first.is_visible("Download my typed menu")
}

fn slips(tab: BrowserTab) -> List<Text> { tab.texts(css(".slips li span")) }

const five_slips: List<Text> = [
  "Spring Rolls (STARTERS) is 6.00 again, not 6.50.",
  "Satay (STARTERS) is 9.50 again, not 10.50.",
  "Add two skewers (STARTERS) is 4.00 again, not 4.50.",
  "Tom Yum (SOUPS, Cup) is 6.00 again, not 6.50.",
  "Tom Yum (SOUPS, Bowl) is 10.00 again, not 10.50.",
]

test "pasting the old document chooses nothing, and names what's back at its old price" {
  set_time_limit(120s)
  tab = kept_lotus()
  menu = typed_menu(tab)
  expect notices(tab) == []
  paste_over(tab, lotus)
  tab.reload()
  go_to(tab, "Raise")
  expect tab.count(css(".prices input:checked")) == 0
  go_to(tab, "Download")
  expect dishes(tab)
    == ["Spring Rolls 6.00", "Satay 9.50 Contains nuts", "Tom Yum Cup 6.00 Bowl 10.00"]
  expect notices(tab) == ["These are back at their old prices:"] and slips(tab) == five_slips
  expect rows(tab) == five_rows and typed_menu(tab) == lotus
  paste_over(tab, menu)
  expect notices(tab) == []
}

test "a slip that's dismissed stays so, until the price has left and come back" {
  set_time_limit(120s)
  tab = kept_lotus()
  paste_over(tab, lotus)
  tab.click("Dismiss: {five_slips[0]}")
  expect slips(tab) == five_slips[1..]
  tab.click("Dismiss all")
  tab.reload()
  for text in ["Lotus", lotus] { paste_over(tab, text) }
  expect notices(tab) == []
  for text in [lotus.replace("9.50", "10.50"), lotus] { paste_over(tab, text) }
  expect slips(tab) == [five_slips[1]]

  // Raising it again ends the notice too.
  go_to(tab, "Raise")
  tab.click("Satay")
  go_to(tab, "Download")
  expect notices(tab) == []
}

test "dismissing a notice ends the undo, and leaves the kept prices" {
  set_time_limit(120s)
  tab = open_at("Dishes", "Lotus\n\nGRILL\nRibs ..... 12\nSteak ..... 1O")
  tab.type("Price of Steak", "10")
  go_to(tab, "Raise")
  tab.click("Choose all")
  keep(tab)
  tab.reload()
  go_to(tab, "Download")
  notice = "In your text, change Steak (GRILL) by hand, from 10.00 to 10.50."
  expect notices(tab) == [notice] and tab.is_visible("Undo keeping")
  tab.click("Dismiss: {notice}")
  expect not tab.is_visible("Undo keeping") and dishes(tab) == ["Ribs 12.95", "Steak 10.50"]
}

test "an ending of her own needs two digits, and is listed and kept like any other" {
  set_time_limit(120s)
  tab = open_at("Raise", "Lotus\n\nMAINS\nLarb ..... €9.50")
  for target in ["Choose all", ".50", ".95"] { tab.click(target) }
  tab.type("Another ending", "9")
  expect tab.is_disabled("Add")
  tab.type("Another ending", ",80")
  tab.click("Add")
  expect dishes(tab) == ["Larb €10.80"] and rows(tab) == ["MAINS,Larb,,9.50,10.80,1.30"]
  keep(tab)
  expect typed_menu(tab) == "Lotus\n\nMAINS\nLarb ..... €10.80"
}
