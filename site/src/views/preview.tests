import test_tabs { BrowserTab, css }
import ../helpers { open_at }

with test_tabs

// The preview on a phone of this width. At 366, it's as wide as the downloaded page is at 320.
fn open_preview(menu: Str, width: Int) -> BrowserTab {
  tab = open_at("Download", menu)
  tab.resize(width, 800)
  tab.click("Preview")
  tab
}

// A name of one word is whole if it takes just one line, which is about 22 pixels high.
fn are_names_whole(tab: BrowserTab) -> Bool {
  tab.bounding_boxes(css(".menu-line h3")).all(name => name.height < 30.0)
}

test "names stay whole beside three columns of prices" {
  menu = """
    Tony's

    PIZZA   Small   Medium   Large
    Margherita ..... 11.95  15.95  19.95
    Quattrocento ..... 12.95  16.95  20.95
    Extra toppings ..... 1.00  1.50  2.00
    Gluten free crust +3 (10" only)
    """
  width = each(390, 366)
  tab = open_preview(menu, width)
  expect tab.bounding_box(css(".screen")).width.round() == F64(width - 46)
  expect are_names_whole(tab)
  expect not tab.overflows_horizontally(css(".screen"))
}
