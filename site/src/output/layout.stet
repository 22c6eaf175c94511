// How a card is laid out. The preview and the downloaded page both go by this.
import ../rules/card { Course, Listing, Offer }
import ./money { Money }

pub table Theme | label: Str {
  trattoria     | "Trattoria"
  garden        | "Garden"
  diner         | "Diner"
  evening       | "Evening"
}

// More columns than this would leave a phone no room for the names.
const most_columns = 3

// A longer word would have to be broken to head a column.
const longest_word = 8

// The sizes that head a course's columns of prices. There are none if they're unused or won't fit.
pub fn columns_of(course: Course) -> List<Text> {
  is_used =
    course.plates.any(plate => plate.listing.offers.map(offer => offer.size) == course.sizes)
  has_short_names =
    course.sizes.all(size => size.words().all(word => word.char_count() <= longest_word))
  if is_used and has_short_names and course.sizes.size <= most_columns { course.sizes } else { [] }
}

// A section with no name still needs a place for its symbols.
pub fn has_heading(course: Course) -> Bool {
  course.name != "" or course.marks.any(mark => not mark.is_label())
}

pub data SizedPrice { size: Text, price: Text }

pub type Prices =
  | single(Text)
  | columns(List<SizedPrice>)
  // Each price has its size beside it, on a line under the dish.
  | labeled(List<SizedPrice>)

spec fn spells(cells: [SizedPrice], offers: [Offer], money: Money) -> Bool {
  cells.size == offers.size and every i, offer in offers {
    cells[i].size == offer.size and cells[i].price == money.price(offer.now)
  }
}

// A price goes under a column only if it's for that column's size.
pub fn prices_of(dish: Listing, columns: [Text], money: Money) -> Prices {
  claim if result is :columns(cells) {
    cells.size == columns.size and every i, cell in cells {
      cell.size == columns[i] and dish.offers[i].size == columns[i]
    }
  }

  // Each price is the raised one, and is with its own size. Only a dash is ever left out.
  claim match result {
    :single(price) =>
      dish.offers[..] is [only] and only.size == "" and price == money.price(only.now)
    :columns(cells) => spells(cells, dish.offers, money)
    :labeled(cells) => spells(cells, dish.offers.filter(offer => offer.now != :not_offered), money)
  }

  cells = dish.offers.map(offer => SizedPrice { size: offer.size, price: money.price(offer.now) })
  if cells[..] is [only] and only.size == "" { return :single(only.price) }
  if dish.offers.map(offer => offer.size) == columns { return :columns(cells) }
  offered = dish.offers.filter(offer => offer.now != :not_offered)
  :labeled(offered.map(offer => SizedPrice { size: offer.size, price: money.price(offer.now) }))
}

// Such as "+$2.00", or "Cup +$2.00" and "Bowl +$3.00".
pub fn surcharges_of(extra: Listing, money: Money) -> List<Text> {
  extra.offers.map(offer => {
    plus = if offer.now is :amount(cents) and cents > 0 { "+" } else { "" }
    size = if offer.size == "" { "" } else { "{offer.size} " }
    "{size}{plus}{money.price(offer.now)}"
  })
}
