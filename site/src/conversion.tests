import ./draft { Correction }
import ./helpers { Count, read, shown, typed, verdicts }
import ./rules/menu { Price, Spot }

const sample: Str = embed "sample.txt"

test "every dish in the sample has the price that was meant, or is held" {
  expect verdicts(typed(sample)) == [
    "Fresh Rolls 7",
    "Chicken Satay 9.50",
    "Crispy Tofu 6.50",
    "Tom Yum 6/10",
    "Tom Kha 6.50/11",
    "Wonton Soup held",
    "Green Curry 14.50",
    "Massaman 14.50",
    "Roast Duck Curry 18",
    "Pad Thai 9/13",
    "Drunken Noodles 9.50/13.50",
    "Crab Fried Noodles held",
    "Crying Tiger Steak 22",
    "Whole Snapper MP",
    "Thai Iced Tea 3.50/5",
    "Young Coconut 4",
  ]
}

test "the key has the symbols that were explained, and then those that weren't" {
  (outline, menu) = read(typed(sample))
  expect typed_legend(outline, menu).map(mark => "{mark.symbol} {mark.meaning}")
    == ["* Spicy", "** Very spicy", "† Contains peanuts", "V Vegan", "GF Gluten free", "^ "]
}

test "a symbol that's explained in two ways keeps both meanings" {
  card = card_for("SOUPS\nTom Yum* ... 5\n\n* spicy\n* = contains nuts\n* = SPICY")
  both = Mark { symbol: "*", meaning: "Spicy or Contains nuts", showing: :footnote }
  expect card.courses[0].plates[0].listing.marks == [both] and card.legend == [both]
}

test "a symbol that stays in a name is explained at the foot" {
  card = card_for("SALADS\nLarb (N) ... 9\nGado Gado N ... 8\n\nN - has nuts")
  expect card.legend.map(mark => mark.meaning) == ["Has nuts"]
}

test "a line of the key that marks no dish on the page is printed at its foot" {
  card = card_for("SOUPS\nTom Yum† ... 5\nWonton (V) ... 5/8\n\n† nuts\nV = vegan\n* Cash only")
  expect card.legend.map(mark => "{mark.symbol} {mark.meaning}") == ["V Vegan", "* Cash only"]
}

test "a corrected price is the dish's own, and an erased one gives way to the section's" {
  var draft = typed("TACOS all 3\nCarnitas\nFish ... 5")
  draft.correct(Correction { spot: Spot { line: 2 }, field: :price, was: "", now: "4" })
  draft.correct(Correction { spot: Spot { line: 3 }, field: :price, was: "5", now: "" })
  expect verdicts(draft) == ["Carnitas 4", "Fish 3"]
}

// Made-up menus, which are typed out in several styles, with a plain model of their cards.
type Cost = Int where 100 <= it <= 9999
type Style = dots | spaced_dots | tab | dash | dollars

data MadeDish { prices: Count, cost: Cost, has_star: Bool, is_described: Bool }
data MadeSection { sizes: Count, prices: Count, cost: Cost, dishes: List<MadeDish> }

const size_names: List<Text> = ["Small", "Medium", "Large"]

fn costs(first: Int, count: Int) -> List<Int> { List.filled_by(count, at => first + 300 * at) }

fn written(amounts: [Int], style: Style) -> Text {
  sign = if style == :dollars { "$" } else { "" }
  amounts
    .map(cents => "{sign}{cents / 100}.{(cents % 100).zero_pad(2)}")
    .join(if style == :tab { "\t" } else { "/" })
}

table gap(style: Style) -> Str {
  :dots        => "......"
  :spaced_dots => " . . . . "
  :tab         => "\t"
  :dash        => " - "
  :dollars     => " "
}

// One size is the same as none, which is how a menu would be typed.
fn MadeSection.size_names(self) -> List<Text> {
  if @sizes < 2 { [""] } else { size_names[..@sizes] }
}

fn MadeSection.typed(self, style: Style) -> Text {
  var text = "HOUSE PLATES"
  if @sizes >= 2 { text.add(" ({@size_names().join("/")})") }
  if @prices > 0 { text.add(" all {written(costs(@cost, @prices), style)},") }
  text.add(" all served with rice\n")
  for dish in @dishes {
    text.add(if dish.has_star { "Green Curry*" } else { "Green Curry" })
    if dish.prices > 0 {
      text.add("{gap(style)}{written(costs(dish.cost, dish.prices), style)}")
    }

    text.add(if dish.is_described { "\n  spicy, vegan and good for 2\n" } else { "\n" })
  }

  text
}

fn MadeSection.expected(self) -> List<(Int, List<(Text, Price)>)> {
  @dishes.filter_map(dish => {
    amounts = if dish.prices > 0 { costs(dish.cost, dish.prices) } else { costs(@cost, @prices) }
    if amounts.size != @size_names().size { return none }
    offers = List.filled_by(amounts.size, at => (@size_names()[at], Price.amount(amounts[at])))
    (if dish.has_star { 1 } else { 0 }, offers)
  })
}

test "a typed menu's card has the prices and marks that the rules call for" (
  sections: List<MadeSection>,
  style: Style,
) {
  text = sections.map(section => section.typed(style)).join("\n")
  plates = card_for("Lotus\n\n{text}\n* = spicy").courses.flat_map(course => course.plates)
  shown = plates.map(
    plate => (
      Int(plate.listing.marks.size),
      plate.listing.offers.map(offer => (offer.size, offer.now)),
    )
  )
  expect shown == sections.flat_map(section => section.expected())
}
