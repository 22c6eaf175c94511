import test_tabs { BrowserTab, css }
import ../helpers { open_at }

with test_tabs

// The preview on a phone of this width. At 366, it's as wide as the downloaded page is at 320.
fn open_preview(menu: Str, width: Int) -> BrowserTab {
  tab = open_at("Download", menu)
  tab.resize(width, 800)
  tab.click("Preview")
  tab
}

// A name of one word is whole if it takes just one line, which is about 22 pixels high.
fn are_names_whole(tab: BrowserTab) -> Bool {
  tab.bounding_boxes(css(".menu-line h3")).all(name => name.height < 30.0)
}

test "names stay whole beside three columns of prices" {
  menu = """
    Tony's

    PIZZA   Small   Medium   Large
    Margherita ..... 11.95  15.95  19.95
    Quattrocento ..... 12.95  16.95  20.95
    Extra toppings ..... 1.00  1.50  2.00
    Gluten free crust +3 (10" only)
    """
  width = each(390, 366)
  tab = open_preview(menu, width)
  expect tab.bounding_box(css(".screen")).width.round() == F64(width - 46)
  expect are_names_whole(tab)
  expect not tab.overflows_horizontally(css(".screen"))
}

fn right_edges(tab: BrowserTab, selector: Str) -> List<F64> {
  tab.bounding_boxes(css(selector)).map(box => (box.x + box.width).round())
}

test "a name of up to twelve letters stays whole, and each price is under its size" {
  set_time_limit(120s)
  (sizes, prices) = each(
    ("", "MP"),
    ("Cup / Bowl", "$5/$8"),
    ("Small / Medium / Large", "$111.95/$115.95/$119.95"),
    ("S / M / L / XL", "$5/$6/$7/$8"),
  )
  names = ["Pho", "Funghi", "Hawaiian", "Margherita*", "Quattrocento", "MUSHROOMWRAP**"]
  menu = "PIZZA  {sizes}\n{names.map(name => "{name} ... {prices}").join("\n")}"
  tab = open_preview(menu, 390)
  for theme in ["Trattoria", "Garden"] {
    tab.click("Close")
    tab.click(theme)
    tab.click("Preview")
    for width in [390, 366] {
      tab.resize(width, 800)
      expect tab.count(css(".menu-line h3")) == names.size and are_names_whole(tab)
      expect not tab.overflows_horizontally(css(".screen, .menu-dish"))
      if tab.count(css(".menu-cell")) > 0 {
        heads = right_edges(tab, ".menu-sizes span")
        expect right_edges(tab, ".menu-cell") == names.flat_map(_ => heads)
      }
    }
  }
}

test "a word that's too long for the phone is broken, and doesn't make it scroll" {
  tab = open_preview("PIZZA  S / M / L\n{"Margherita".repeat(6)} ... 5/6/7", 366)
  expect not are_names_whole(tab) and not tab.overflows_horizontally(css(".screen"))
}

test "an extra's price stays on the same line as its size" {
  menu = "PIZZA  Small  Medium  Large\nVeggie ... 5/6/7\nAdd ham ... $11.00  $11.50  $12.00"
  tab = open_preview(menu, 366)
  offers = tab.bounding_boxes(css(".menu-extras .menu-price span"))
  expect offers.size == 3 and offers.all(offer => offer.height < 30.0)
}
