import ./draft { Correction }
import ./helpers { listed, pick, read, shown, typed, verdicts }
import ./review { extras_in }
import ./rules/menu { Price, Spot }

const sample: Str = embed "sample.txt"

test "every dish in the sample has the price that was meant, or is held" {
  expect verdicts(typed(sample)) == [
    "Fresh Rolls 7",
    "Chicken Satay 9.50",
    "Crispy Tofu 6.50",
    "Tom Yum 6/10",
    "Tom Kha 6.50/11",
    "Wonton Soup held",
    "Green Curry 14.50",
    "Massaman 14.50",
    "Roast Duck Curry 18",
    "Pad Thai 9/13",
    "Drunken Noodles 9.50/13.50",
    "Crab Fried Noodles held",
    "Crying Tiger Steak 22",
    "Whole Snapper MP",
    "Thai Iced Tea 3.50/5",
    "Young Coconut 4",
  ]
}

test "the key has the symbols that were explained, and then those that weren't" {
  (outline, menu) = read(typed(sample))
  expect typed_legend(outline, menu).map(mark => "{mark.symbol} {mark.meaning}")
    == ["* Spicy", "** Very spicy", "† Contains peanuts", "V Vegan", "GF Gluten free", "^ "]
}

test "a symbol that's explained in two ways keeps both meanings" {
  card = card_for("SOUPS\nTom Yum* ... 5\n\n* spicy\n* = contains nuts\n* = SPICY")
  both = Mark { symbol: "*", meaning: "Spicy or Contains nuts", showing: :footnote }
  expect card.courses[0].plates[0].listing.marks == [both] and card.legend == [both]
}

test "letters with a star are a symbol of their own" {
  menu = """
    NOODLES
    Pho GF ... 9
    Udon GF* ... 9
    Soba (V, GF*) ... 9
    Larb (*) ... 9

    GF = gluten free, GF* = ask us
    V = vegan, * = spicy
    """
  expect listed(menu)
    == ["Pho, 9 [Gluten free]", "Udon, 9 [Ask us]", "Soba, 9 [Vegan] [Ask us]", "Larb, 9 [Spicy]"]
}

test "a symbol at each end of a dish's line, or a # in the key, isn't taken for an ornament" {
  menu = "GRILL\nPork# ... 9\n*Tartare ... 14*\n★ Dal ... 9 ★\n\n* = raw\n# = has nuts\n★ = vegan"
  expect listed(menu) == ["Pork, 9 [Has nuts]", "Tartare, 14 [Raw]", "Dal, 9 [Vegan]"]
}

test "a symbol that stays in a name is explained at the foot" {
  card = card_for("SALADS\nLarb (N) ... 9\nGado Gado N ... 8\n\nN - has nuts")
  expect card.legend.map(mark => mark.meaning) == ["Has nuts"]
}

test "a line of the key that marks no dish on the page is printed at its foot" {
  card = card_for("SOUPS\nTom Yum† ... 5\nWonton (V) ... 5/8\n\n† nuts\nV = vegan\n* Cash only")
  expect card.legend.map(mark => "{mark.symbol} {mark.meaning}") == ["V Vegan", "* Cash only"]
}

test "a description or a note that starts with a symbol isn't what that symbol means" {
  menu = """
    Joe's

    NOODLES
    GF pasta available
    Pad Thai ... 12
      (V) with tofu
    Udon ... 11
      * ask for extra chili
    Fish ... 20
    (GF) (V)
    Salad (GF) (V)* ... 8

    GF = gluten free   * = raw
    """
  expect shown(menu) == [
    "# NOODLES - GF pasta available",
    "Pad Thai, 12 - (V) with tofu",
    "Udon, 11 - * ask for extra chili",
    "Fish, 20 - (GF) (V)",
    "Salad, 8 [Gluten free] [] [Raw]",
  ]
}

test "a corrected price is the dish's own, and an erased one gives way to the section's" {
  var draft = typed("TACOS all 3\nCarnitas\nFish ... 5")
  draft.correct(Correction { spot: Spot { line: 2 }, field: :price, was: "", now: "4" })
  draft.correct(Correction { spot: Spot { line: 3 }, field: :price, was: "5", now: "" })
  expect verdicts(draft) == ["Carnitas 4", "Fish 3"]
}

test "a dish with a price of its own isn't sold at its section's" {
  menu = """
    CURRIES - all 14
    Green Curry
    Beef Curry 16 GF
    Lamb Curry\t19 with potato
    Goat Curry 21 spicy
    Tofu Curry 1O
    Crab Curry - Market
    """
  expect verdicts(typed(menu)) == [
    "Green Curry 14", "Beef Curry 16", "Lamb Curry held", "Goat Curry 21 spicy held",
    "Tofu Curry 1O held", "Crab Curry held",
  ]
}

test "a count at the end of a dotted line isn't the dish's price" {
  menu = "WINGS - all 9\nBuffalo ... 6 pieces\nTacos ... 3 for 10\nPlatter ... 30 for 2"
  expect verdicts(typed(menu)) == ["Buffalo held", "Tacos held", "Platter 30"]
}

test "a dish or a heading with a surcharge on its line isn't itself an extra" {
  menu = """
    Joe's

    SOUPS - all 6
    Tom Yum (shrimp +2)
    Pho (add beef +4) ..... 9

    CURRIES (shrimp $2 extra)
    Green Curry
    Red Curry ..... 14
    """
  expect verdicts(typed(menu)) == ["Tom Yum 6", "Pho 9", "Green Curry held", "Red Curry 14"]
  expect listed(menu)
    == ["Tom Yum, 6", "Shrimp, 2", "Pho, 9", "Add beef, 4", "Red Curry, 14", "Shrimp, 2"]
}

test "a heading's sizes may be in capitals, or be counts" {
  menu = """
    PIZZA (S/M/L)
    Cheese ... 8/10/12
    Calzone ... 9

    WINGS 6 pc / 12 pc
    Buffalo ... 8/14
    Naked ... 7
    """
  expect verdicts(typed(menu)) == ["Cheese 8/10/12", "Calzone held", "Buffalo 8/14", "Naked held"]
}

test "three sections that share prices keep all their dishes" {
  menu = """
    Rosa's

    TACOS $3
    Carnitas
    Pollo
    Lengua 4

    BURRITOS $9
    Bean and Cheese
    Carne Asada

    SIDES $4
    Rice
    Beans
    """
  expect listed(menu) == [
    "Carnitas, 3", "Pollo, 3", "Lengua, 4", "Bean and Cheese, 9", "Carne Asada, 9", "Rice, 4",
    "Beans, 4",
  ]
}

test "dishes in capitals keep the lines under them as descriptions" {
  menu = """
    Mel's

    Sandwiches
    GRILLED CHEESE ..... 7
    Cheddar On Rye
    TUNA MELT ..... 9
    Tuna And Swiss
    CLUB ..... 11
    Turkey And Bacon
    """
  expect listed(menu) == [
    "GRILLED CHEESE, 7 - Cheddar On Rye",
    "TUNA MELT, 9 - Tuna And Swiss",
    "CLUB, 11 - Turkey And Bacon",
  ]
}

test "a sentence under a priced heading is its note" {
  menu = """
    Rosa's

    TACOS $3
    Corn tortillas, onion, cilantro
    Carnitas
    Pollo

    BURRITOS $9
    Flour tortilla, rice, beans
    Bean and Cheese
    Carne Asada
    """
  expect shown(menu) == [
    "# TACOS - Corn tortillas, onion, cilantro",
    "Carnitas, 3",
    "Pollo, 3",
    "# BURRITOS - Flour tortilla, rice, beans",
    "Bean and Cheese, 9",
    "Carne Asada, 9",
  ]
}

test "a priced line in capitals over one other line is a dish, wherever the blank lines are" {
  dishes = [
    "GRILLED CHEESE 7\nCheddar On Rye",
    "TUNA MELT 9\nTuna, swiss and onion",
    "CLUB 11\nTurkey And Bacon",
  ]
  section = each("Sandwiches\n{dishes.join("\n\n")}", "Sandwiches\n\n{dishes.join("\n")}")
  expect shown("Mel's\n\n{section}") == [
    "# Sandwiches",
    "GRILLED CHEESE, 7 - Cheddar On Rye",
    "TUNA MELT, 9 - Tuna, swiss and onion",
    "CLUB, 11 - Turkey And Bacon",
  ]
}

test "opening hours are a section's note or in the footer, and not dishes" {
  hours = each("Mon-Fri 11:00am - 3:00pm", "(Mon-Fri 11am-3pm)")
  (shared, first, second) = each((" $8.95", "", ""), ("", " 8", " 9"))
  menu = """
    Golden Wok

    LUNCH SPECIALS{shared}
    {hours}
    Chicken Chow Mein{first}
    Sweet & Sour Pork{second}

    Open Daily 11am - 9pm
    """
  expect shown(menu) == [
    "# LUNCH SPECIALS - {hours.trim_prefix("(").trim_suffix(")")}",
    "Chicken Chow Mein,{if shared == "" { " 8" } else { " 8.95" }}",
    "Sweet & Sour Pork,{if shared == "" { " 9" } else { " 8.95" }}",
    "Footer: Open Daily 11am - 9pm",
  ]
}

test "a dish keeps its marks when a count comes first" {
  menu = """
    Spice Route

    STARTERS
    Satay (4 pcs)† ..... 8
    Samosa (2 pcs) (V) ..... 4.50
    Larb - chicken, or tofu (V) ..... 9

    † = contains peanuts
    (V) = vegan
    """
  expect listed(menu) == [
    "Satay, 8 [Contains peanuts] - 4 pcs",
    "Samosa, 4.50 [Vegan] - 2 pcs",
    "Larb, 9 - chicken, or tofu (V)",
  ]
}

test "a dish isn't marked by a symbol that's about a part of it, or about what can be asked for" {
  menu = """
    Joe's

    PASTA (GF) on request
    Gumbo - GF noodles, wheat roux ... 9
    Lentil ... 9 (V) with tofu
    Penne GF (on request) ... 9
    Soba can be made (GF) ... 9
    Oysters* on the half shell ... 9
    Pizza
    Small (GF) 12
    Large 16

    GF = gluten free   V = vegan   * = raw
    """
  expect shown(menu) == [
    "# PASTA - (GF) on request",
    "Gumbo, 9 - GF noodles, wheat roux",
    "Lentil, 9 - (V) with tofu",
    "Penne, 9 - GF (on request)",
    "Soba, 9 - can be made (GF)",
    "Oysters, 9 [Raw] - on the half shell",
    "Pizza, Small 12, Large 16 - Small (GF)",
  ]
}

const prose: List<Text> = [
  "vegan", "gluten free", "spicy", "(V)", "*", "GF", "🌶️", "and", ",", "vegetarian",
]

test "nothing in a description becomes a dish's symbol" (picks: List<u8>) {
  words = picks.map(pick => prose[pick % prose.size]).join(" ")
  text = "SOUPS\nLarb - herbs {words} ... 9\nTom Yum ... 5\n  herbs {words}\n\n(V) = vegan"
  expect read(typed(text)).1.sections[0].dishes.map(dish => dish.item.symbols.size) == [0, 0]
}

test "a dish has the meanings that the key gives its symbols, however they're written" (
  picks: [u8; 4],
) {
  symbols: List<Text> = ["GF", "GF*", "V", "V*", "V**", "*", "**", "†"]
  (first, second) = (symbols[picks[0] % 8], symbols[picks[1] % 8])
  written = pick(["(@) (_)", "(@, _)", "[@/_]", "@ (_)"], picks[2])
  line = "Pho {written.replace("@", first).replace("_", second)} ... 9"
  entries = List.filled_by(8, at => "{symbols[at]} = meaning {Char(u8(97 + at))}x")
  menu = "SOUPS\n{line}\n\n{entries.join(pick(["\n", ", ", "   "], picks[3]))}"

  // A lone V may be part of a name.
  if line.starts_with("Pho V (") { return }
  meant = Set.of([picks[0] % 8, picks[1] % 8])
  var expected = "Pho, 9"
  for at in meant { expected.add(" [Meaning {Char(97 + at)}x]") }
  expect listed(menu) == [expected]
}

// In each of these, the @ says something of less than the whole dish as it comes.
const symbol_remarks: List<Text> = [
  "@ noodles, shrimp", "@ Bread", "@ with tofu", "@ on request", "@ (optional)", "@ - by request",
  "not @", "can be made @", "ask for @",
]

const conditions: List<Text> = ["@ on request", "@ (optional)", "@, upon request", "can be made @"]

const remark_places: List<Text> = [
  "Gumbo! - _ ... 9", "Gumbo!: _ $9", "Gumbo! (_) ... 9", "Gumbo! ... 9 _", "Gumbo! $9 - _",
  "Gumbo!\t_\t9", "Gumbo (2 pcs)!, _ ... 9", "Gumbo! ... 9\n  herbs, _",
]

const places_after_name: List<Text> = [
  "Gumbo! _ ... 9",
  "SEAFOOD GUMBO! _ $9",
  "Gumbo (2)! _ ... 9",
]

test "a dish has the symbols on its name, and those in a remark stay there as typed" (
  picks: [u8; 3],
  has_own: Bool,
) {
  (patterns, wordings) = each((remark_places, symbol_remarks), (places_after_name, conditions))
  symbols = pick(["GF", "(V)", "(V) (GF)", "(GF)*", "V, GF", "🌱"], picks[0])
  remark = pick(wordings, picks[1]).replace("@", symbols)
  line = pick(patterns, picks[2]).replace("!", if has_own { "†" } else { "" }).replace("_", remark)
  [dish] = read(typed("SOUPS\n{line}")).1.sections[0].dishes[..] else panic("it's one dish")
  expect dish.item.symbols.join(" ") == if has_own { "†" } else { "" }
  expect dish.item.description.contains(symbols)
}

// A line that starts with a symbol goes at the _, under a heading or a dish, or at the foot.
const remark_lines: List<Text> = [
  "_\nPho ... 5\nUdon ... 6", "Pho ... 5\n_\nUdon ... 6", "Pho ... 5\n  _\nUdon ... 6",
  "Pho ... 5\nUdon ... 6\n_", "Pho ... 5\n  herbs\n  _\nUdon ... 6", "Pho\n_\nUdon",
  "Pho\nUdon\n\n_",
]

const after_symbols: List<Text> = [
  "noodles", "bread available", "with tofu", "on request", "soy sauce, scallions", "(GF)",
  "or (GF) if you ask", "options are available, so ask us",
]

test "a remark that starts with a symbol is shown, and changes no meaning and no dish" (
  picks: [u8; 4],
) {
  remark = "{pick(["GF", "(GF)", "V", "(V)"], picks[0])} {pick(after_symbols, picks[1])}"
  key = pick(["", "\n\nV vegan\nGF gluten free", "\n(V) = plant based"], picks[2])
  top = "Joe's\n\nSALADS\nGreek (GF) (V) ... 8\n\nSOUPS all 4\n"
  lines = pick(remark_lines, picks[3])
  plain = "{top}{lines.replace("\n  _", "").replace("\n_", "").replace("_\n", "")}{key}"
  menu = "{top}{lines.replace("_", remark)}{key}"
  expect verdicts(typed(menu)) == verdicts(typed(plain))
  expect shown(menu)[1] == shown(plain)[1]
  expect shown(menu).any(line => line.contains(remark))
}

// The next test types out made-up menus in several styles, and compares their cards with a plain
// model of the rules.
type Count = Int where 0 <= it <= 3
type Cost = Int where 100 <= it <= 9999
type Style = dots | spaced_dots | tab | dash | dollars

data MadeDish { prices: Count, cost: Cost, has_star: Bool, is_described: Bool }
data MadeSection { sizes: Count, prices: Count, cost: Cost, dishes: List<MadeDish> }

const size_names: List<Text> = ["Small", "Medium", "Large"]

fn costs(first: Int, count: Int) -> List<Int> { List.filled_by(count, at => first + 300 * at) }

fn written(amounts: [Int], style: Style) -> Text {
  sign = if style == :dollars { "$" } else { "" }
  amounts
    .map(cents => "{sign}{cents / 100}.{(cents % 100).zero_pad(2)}")
    .join(if style == :tab { "\t" } else { "/" })
}

table gap(style: Style) -> Str {
  :dots        => "......"
  :spaced_dots => " . . . . "
  :tab         => "\t"
  :dash        => " - "
  :dollars     => " "
}

// One size is the same as none, which is how a menu would be typed.
fn MadeSection.size_names(self) -> List<Text> {
  if @sizes < 2 { [""] } else { size_names[..@sizes] }
}

fn MadeSection.typed(self, style: Style) -> Text {
  var text = "HOUSE PLATES"
  if @sizes >= 2 { text.add(" ({@size_names().join("/")})") }
  if @prices > 0 { text.add(" all {written(costs(@cost, @prices), style)},") }
  text.add(" all served with rice\n")
  for dish in @dishes {
    text.add(if dish.has_star { "Green Curry*" } else { "Green Curry" })
    if dish.prices > 0 {
      text.add("{gap(style)}{written(costs(dish.cost, dish.prices), style)}")
    }

    text.add(if dish.is_described { "\n  spicy, vegan and good for 2\n" } else { "\n" })
  }

  text
}

fn MadeSection.expected(self) -> List<(Int, List<(Text, Price)>)> {
  @dishes.filter_map(dish => {
    amounts = if dish.prices > 0 { costs(dish.cost, dish.prices) } else { costs(@cost, @prices) }
    if amounts.size != @size_names().size { return none }
    offers = List.filled_by(amounts.size, at => (@size_names()[at], Price.amount(amounts[at])))
    (if dish.has_star { 1 } else { 0 }, offers)
  })
}

test "a typed menu's card has the prices and marks that the rules call for" (
  sections: List<MadeSection>,
  style: Style,
) {
  text = sections.map(section => section.typed(style)).join("\n")
  plates = card_for("Lotus\n\n{text}\n* = spicy").courses.flat_map(course => course.plates)
  shown = plates.map(
    plate => (
      Int(plate.listing.marks.size),
      plate.listing.offers.map(offer => (offer.size, offer.now)),
    )
  )
  expect shown == sections.flat_map(section => section.expected())
}

test "however a heading gives its sizes, just the dishes with a price for each are shown" {
  sizes = each(
    "S/M/L",
    "SM/LG",
    "sm/lg",
    "CUP/BOWL",
    "Pt/Qt",
    "GL/BTL",
    "6 pc/12 pc",
    "12 oz/16 oz/20 oz",
    "10\"/14\"",
    "Small/Large",
  )
  names = sizes.split('/').list()
  heading = each("HOUSE (_)", "HOUSE _", "HOUSE - _", "HOUSE\t_", "HOUSE\n(_)", "HOUSE\n_")
    .replace("_", names.join(each("/", " / ")))
  menu = "Joe's\n\nSOUPS all 4\nPho\n\n{heading}\nOne ... 5\nTwo ... 5/6\nThree ... 5/6/7"
  [_, course] = card_for(menu).courses[..] else panic("there are two sections")
  [plate] = course.plates[..] else panic("one dish has a price for each size")
  expect course.name == "HOUSE" and course.marks.is_empty()
  expect plate.listing.offers.map(offer => offer.size).join("/").equals_no_case_ascii(sizes)
}

// The next two tests type out menus of several sections, and expect each line to be read as it was
// meant. A heading's capitals mustn't be taken for a dish's, or a dish's for a heading's.
type Sharing = all | dollars | bare | note
type SectionKind = shared(Sharing) | own_prices | own_prices_in_capitals

data Meant { typed: List<Text> = [], listed: List<Text> = [] }

const heading_names: List<Text> = ["SOUPS", "BURRITOS", "RICE BOWLS", "SIDES", "TORTAS"]
const dish_names: List<Text> = ["Tom Yum", "Pollo", "Bean and Cheese", "Red curry", "BBQ Pork"]
const initials: List<Text> = ["BLT", "PB&J"]
const shouted_names: List<Text> = ["GRILLED CHEESE", "CLUB", "BLT", "ONION RINGS", "PB&J"]

table shared_heading(sharing: Sharing, name: Str) -> Text {
  :all     | _ => "{name} - all 6"
  :dollars | _ => "{name} $6"
  :bare    | _ => "{name} 6"
  :note    | _ => "{name}\nALL 6"
}

fn Meant.add_dish(edit self, name: Str, price: Int, is_shared: Bool) {
  @typed.push(if is_shared { name } else { "{name} ..... {price}" })
  @listed.push("{name}, {price}")
}

fn Meant.describe(edit self, line: Str) {
  @typed.push(line)
  @listed[@listed.size - 1].add(" - {line.trim()}")
}

// A few dishes are in capitals on any menu.
fn is_initials(dish: u8) -> Bool { dish % 7 == 6 }

fn Meant.add_section(edit self, kind: SectionKind, first: u8, others: [u8]) {
  // Over one line, "CHICKEN $6" could as well be a dish.
  is_singular = first % 2 == 1 and others.any(other => not is_initials(other))
  name = if is_singular { "CHICKEN" } else { pick(heading_names, first / 5) }
  @typed.extend(["", if kind is :shared(sharing) { shared_heading(sharing, name) } else { name }])
  names = if kind == :own_prices_in_capitals { shouted_names } else { dish_names }
  @add_dish(pick(names, first), 6, kind is :shared(_))
  if first % 3 == 1 { @describe("  herbs and lime") }
  for other in others {
    is_shared = kind is :shared(_) and other % 4 != 3
    dish = pick(if is_shared and is_initials(other) { initials } else { names }, other)
    @add_dish(dish, if is_shared { 6 } else { 9 }, is_shared)
  }
}

type Others = List<u8> where it.size <= 4

test "dishes share their section's price, whatever sections are added below" (
  sections: [(SectionKind, u8, Others); 6],
) {
  var menu = Meant { typed: ["Rosa's"] }
  for (kind, first, others) in sections {
    menu.add_section(kind, first, others)
    expect listed(menu.typed.join("\n")) == menu.listed
  }
}

test "a menu with its dishes in capitals has descriptions under them, however it's priced" (
  sections: [(Bool, u8, Count); 3],
  is_spaced: Bool,
) {
  var menu = Meant { typed: ["Mel's"] }
  for (is_shared, first, more) in sections {
    menu.typed.extend(["", if is_shared { "SANDWICHES - all 6" } else { "SANDWICHES" }])
    for at in 0..=more {
      if is_spaced and not is_shared { menu.typed.push("") }
      menu.add_dish(pick(shouted_names, Int(first) + at), 6, is_shared)
      menu.describe("Cheddar On Rye")
    }
  }

  expect listed(menu.typed.join("\n")) == menu.listed
}

// The next test types out a line of extras. Each has to be shown with all its prices, or be held.
data MadeExtra { first: Count, more: Count, has_cents: Bool, remark: u8?, slip: Count? }

const extra_names: List<Text> = ["Add cheese", "Add 2 eggs"]
const remarks: List<Text> = [`10" only`, "2 pcs", "serves 2", "thick cut, smoked"]

fn MadeExtra.prices(self) -> List<Text> {
  List.filled_by(@more + 1, at => "{@first + at + 1}{if @has_cents { ".50" } else { "" }}")
}

// The place of a price that's mistyped, in an extra that has several.
fn MadeExtra.slip_at(self) -> Int? {
  if @slip is some(at) and 1 <= @more and at <= @more { at } else { none }
}

fn MadeExtra.typed(self, lead: Str, sign: Str, separator: Str) -> Text {
  var prices = @prices().map(price => "{sign}{price}")
  if @slip_at() is some(at) { prices[at] = "{sign}1.5O" }
  remark = @remark.map(number => " ({pick(remarks, number)})") else ""
  "{lead}{prices.join(separator)}{remark}"
}

fn MadeExtra.expected(self, name: Str, sizes: [Text]) -> Text? {
  prices = @prices()
  if @slip_at() is not none or (prices.size > 1 and prices.size != sizes.size) { return none }
  offers = if prices.size == 1 {
    prices
  } else {
    List.filled_by(sizes.size, at => "{sizes[at]} {prices[at]}")
  }

  "{name}, {offers.join(", ")}{@remark.map(number => " - {pick(remarks, number)}") else ""}"
}

test "an extra has every one of its prices beside its size, or else it's held" (
  columns: Count,
  made: [MadeExtra; 2],
  styles: [u8; 3],
) {
  sizes = if columns < 2 { size_names[..0] } else { size_names[..columns] }
  lead = pick([" ", " ..... ", "\t", " - "], styles[0])
  sign = pick(["", "$", "+"], styles[1])
  separator = pick(["/", " ", "  ", "\t", " | "], styles[2])
  line = List.filled_by(2, at => "{extra_names[at]}{made[at].typed(lead, sign, separator)}")
  menu = "Tony's\n\nPIZZA   {sizes.join("   ")}\nMargherita ... slice 4\n{line.join(", ")}"

  expected = [0, 1].filter_map(at => made[at].expected(extra_names[at], sizes))
  expect listed(menu)[1..] == expected
  expect extras_in(read(typed(menu)).1.sections[0]).map(extra => extra.item.name) == extra_names
}

// The next test types out a priced heading in capitals, with its dishes in any order. Some have
// names that could be taken for a heading, a note or sizes.
data Placed { name: u8, place: u8, price: u8, is_described: Bool }

const sections_above: List<Text> = [
  "",
  "\n\nTACOS $3\nCarnitas\nPollo",
  "\n\nSoups\nTom Yum 5",
  "\n\nGRILL\nCLUB 7\nOn Rye\nMELT 8\nOn White\nBLT 9\nOn Wheat\nRIBS 9\nHOT DOG 5\nGYRO 6",
]

const priced_headings: List<Text> = ["BURRITOS", "CHICKEN", "KIDS", "SUB SANDWICHES", "ALL BOWLS"]

const sentences: List<Text> = [
  "", "Flour tortilla, rice, beans", "Served with rice", "  Rice and beans", "made to order",
  "Made fresh daily.", "SERVED WITH RICE", "Pick one:",
]

const tricky_names: List<Text> = ["Noodles", "Tacos", "Coke/Sprite", "Choice Sirloin"]

test "under a priced heading, the dishes' order changes no dish's section or price" (
  first: Placed,
  others: [Placed; 3],
  count: Count,
  styles: [u8; 4],
) {
  above = "Rosa's{pick(sections_above, styles[0])}"
  (heading, sentence) = (pick(priced_headings, styles[1]), pick(sentences, styles[2]))
  var menu = Meant { typed: [above, "", "{heading} {pick(["$6", "6", "6.00 each"], styles[3])}"] }
  if sentence != "" { menu.typed.push(sentence) }

  var dishes: List<Placed> = [Placed { ..first, price: 0 }]
  dishes.extend(others[..max(count, 1)])
  for dish in dishes.sorted_by(dish => dish.place) {
    name = pick(dish_names + tricky_names, dish.name)
    price = pick(["", " ..... 11", " $11", " 11"], dish.price)
    menu.typed.push("{name}{price}")
    menu.listed.push("{name}, {if price == "" { 6 } else { 11 }}")
    if dish.is_described { menu.describe("  Herbs and lime") }
  }

  (before, after) = (shown(above), shown(menu.typed.join("\n")))
  note = if sentence == "" { "" } else { " - {sentence.trim().trim_suffix(":")}" }
  expect after[..before.size] == before
  expect after[before.size].equals_no_case_ascii("# {heading}{note}")
  expect after[before.size + 1..] == menu.listed
}

// The next three tests put a dish under a shared price of 14.
const dishes_with_counts: List<Text> = [
  "Wings 6 pcs", "Wings (6)", "Route 66 Burger", "2 Eggs", "Platter for 2", "Ribeye 12 oz",
  "Ribeye 12oz", "Tacos - 2 soft tortillas", "Duck with 2 sides", "Tacos 3 tortillas",
  "Market Salad", "Soup - ask your server", "Bread - gluten free",
]

const after_prices: List<Text> = [
  "", " GF", " V", " V, GF", "*", " (V)", " each", " with rice", " spicy", " - with rice",
  ", with rice", " (with rice)",
]

fn verdict_under_shared_price(line: Str) -> Text {
  var draft = typed("CURRIES - all 14\n{line}")
  draft.roles[2] = :dish
  verdicts(draft)[0].cut_last(' ').1 else panic("a verdict follows the name")
}

test "a dish is sold at the price on its line, or else it's held" (picks: [u8; 4]) {
  name = pick(["Duck", "Roast Duck", "Duck*", "Duck (V)", "Duck (2 pcs)", "DUCK"], picks[0])
  lead = pick([" ", "  ", "\t", " ..... ", " from "], picks[1])
  (price, meant) = [
    ("18", "18"), ("18.50", "18.50"), ("$18", "18"), ("MP", "MP"), ("1O", "held"), ("AQ", "held"),
  ][picks[2] % 6]
  line = "{name}{lead}{price}{pick(after_prices, picks[3])}"
  expect [meant, "held"].has(verdict_under_shared_price(line))
}

test "a dish with a count and no price has its section's" {
  expect verdict_under_shared_price(each(dishes_with_counts)) == "14"
}

test "wherever a count is on a dish's line, it's never the price" {
  lead = each(" ", "\t", " ..... ", " - ", ", ")
  count = each("6 pieces", "6 pc", "6 oz", "6 inch, toasted", "6 scoops")
  (offer, meant) = each(("", "14"), (" 20", "20"), (" ..... 20", "20"), (" for $20", "20"))
  expect [meant, "held"].has(verdict_under_shared_price("Wings{lead}{count}{offer}"))
  expect ["20", "held"].has(verdict_under_shared_price("Wings{lead}6 for {each("20", "$20")}"))
}

// The next two tests put a line with a surcharge of 2 in many places. No other price is 2.
const surcharged: List<Text> = [
  "Shrimp Lo Mein", "12. Shrimp", "2 Eggs", "Shrimp (6 pcs)", "Shrimp (5)", "DUCK", "*Duck",
  "  with shrimp", "Large", "All with shrimp", "",
]

const with_other_numbers: List<Text> = ["Combo for 3 with shrimp and fried rice", "Chicken 65"]

const surcharges: List<Text> = [
  "+2", "+$2", "+2/2", "$2 extra", "2.00 more", "2 EXTRA", "$2/$2 extra", "$2 extra per order",
  "$2 more (at dinner)", "$2 extra, if we have it",
]

const places: List<Text> = [
  "_\nChow Mein 9\nPork 8",
  "LUNCH $8\n_\nChow Mein\nPork",
  "LUNCH $8\nChow Mein\n_\nPork",
  "LUNCH $8\nChow Mein\nPork\n\n_\nBeef\nTofu",
  "LUNCH\n_\nChow Mein\nPork 8",
  "LUNCH\nChow Mein\n_\nPork 8",
  "LUNCH\nChow Mein 9\n\n_",
]

fn with_surcharge(name: Str, price: Str, style: u8, place: u8) -> Text {
  after_name = pick([" _", " ..... _", " - _.", " (_)", "\t_ †"], style).replace("_", price)
  "Wok\n\n{pick(places, place).replace("_", "{name}{after_name}")}"
}

test "a surcharge is never a dish's whole price" (picks: [u8; 4]) {
  (name, price) = (pick(surcharged + with_other_numbers, picks[0]), pick(surcharges, picks[1]))
  card = card_for(with_surcharge(name, price, picks[2], picks[3]))
  offers = card.courses.flat_map(course => course.plates).flat_map(plate => plate.listing.offers)
  expect offers.all(offer => offer.now != :amount(200))
}

test "an only price before extra or more is read as it would be with a plus sign" (picks: [u8; 4]) {
  (name, price) = (pick(surcharged, picks[0]), pick(["$2 extra", "2 more"], picks[1]))
  (worded, _) = read(typed(with_surcharge(name, price, picks[2], picks[3])))
  (signed, _) = read(typed(with_surcharge(name, "+{price}", picks[2], picks[3])))

  // A sentence is shown as it was typed, so only one of them has the sign.
  expect "{worded}" == "{signed}".replace("+", "")
}

// A surcharge goes at the _, on a line that's about something else.
const dishes_with_extras: List<Text> = [
  "Pho (_)", "Pho (_) ..... 9", "Beef Pho* (_) 9", "Pho - _ ..... 9", "Pho, _ ..... 9", "Pho 9 (_)",
  "Pho ..... 9, _",
]

const headings_with_extras: List<Text> = [
  "CURRIES (_)", "CURRIES - _", "FROM THE WOK: _", "Curries (_)", "CURRIES $12 (_)",
]

test "a surcharge on a dish's or a heading's line changes no dish's section or price" (
  picks: [u8; 3],
) {
  extra = pick(["shrimp +2", "add shrimp +2", "shrimp +$2", "add shrimp 2"], picks[0])
  dish = pick(dishes_with_extras, picks[1])
  heading = pick(headings_with_extras, picks[2])
  soups = each("{dish}\nUdon\nSoba", "Udon\n{dish}\nSoba", "Udon\nSoba\n{dish}")
  menu = "Joe's\n\nSOUPS - all 6\n{soups}\n\n{heading}\nGreen Curry\nRed Curry ..... 14"
  plain = menu.replace(" (_)", "").replace(" - _", "").replace(", _", "").replace(": _", "")
  draft = typed(menu.replace("_", extra))
  expect verdicts(draft) == verdicts(typed(plain))
  expect read(draft).1.sections.map(section => (section.dishes.size, extras_in(section).size))
    == [(3, 1), (2, 1)]
}

// The next test types out a line of extras twice, with remarks and without.
const remarked: List<Text> = [
  "Add shrimp@ 8", "Add shrimp@ $8", "Add shrimp@ ..... 8", "Add shrimp@ - 8", "Add shrimp@ ($8)",
  "Add 2 eggs@ 3 each", "Shrimp@ +8", "Sub tofu@ for 2", "Brown rice@ add $1",
  "Extra cheese@ 1.50/2.50", "Extra cheese@\t1\t2", "Extra cheese@ 1.50, 2.50",
  "Extra cheese@ sm 1 lg 2", "Add Chicken 65@ ..... 4", "Add ham@ 4 or shrimp@ 6",
  "Add ham@ 4, shrimp@ for 6", "Add ham@ 4  shrimp@ 6", "Greek 10/12, add feta@ 2",
  "Greek 10/12, feta@ +2",
]

const name_remarks: List<Text> = [
  "", "5", "6 oz", "2 pcs", "serves 2", "1/2 lb", "1.5", "large", "thick cut, smoked", "about 5",
]

const closing_remarks: List<Text> = [
  "", "per topping", "to any salad", "in any salad", "for any pizza", "dinner only", "up to 3",
  "per 2 oz", "on any 2 salads", "limit 2 per order", "until 11 am", "per slice (max 3)",
  "for 5 pieces", "only on weekends",
]

test "a remark on an extra is shown, and changes neither its price nor the number of extras" (
  picks: [u8; 4],
  has_mark: Bool,
) {
  line = pick(remarked, picks[0])
  (inner, closing) = (pick(name_remarks, picks[1]), pick(closing_remarks, picks[2]))
  mark = if has_mark { "†" } else { "" }
  brackets = if inner == "" { "" } else { " ({inner})" }
  ending = if closing == "" { "" } else { "{pick([" ", ", ", " - "], picks[3])}{closing}" }
  menu = "Tony's\n\nPIZZA   Small   Large\nCheese ..... 10  14\n"
  plain = read(typed("{menu}{line.replace("@", mark)}")).1.items()
  items = read(typed("{menu}{line.replace("@", "{brackets}{mark}")}{ending}")).1.items()

  var expected = plain
  for edit extra in expected {
    if extra.spot.part > 0 { extra.description = inner }
  }

  edit last = expected[expected.size - 1]
  expect last.spot.part > 0 and last.asking is :prices(_)
  last.description = [inner, closing].filter(text => text != "").join(", ")
  expect items == expected
}

// The next test puts a line of hours in a menu, and expects nothing else to change.
const days: List<Text> = [
  "",
  "Mon-Fri ",
  "Open Daily ",
  "SAT: ",
  "Sat/Sun, ",
  "Lunch ..... ",
  "MON - FRI ",
  "Every day ",
  "Available from Monday to Friday, ",
]

const clock_times: List<Text> = [
  "11am-3pm", "11:00am - 3:00pm", "11 AM - 3 PM", "11:30-2:30", "11 - 3pm", "11:30 - 2",
  "11 a.m. to 3 p.m.", "11.30 am - 2.30 pm", "11-3 PM", "11:30-2:30, 5-9", "11:30 - 2, 5 - 9",
  "3 PM", "11:30",
]

const lunch_sections: List<(Text, Text, Text)> = [
  ("LUNCH SPECIALS $8.95", "Chow Mein", "Pork"),
  ("LUNCH SPECIALS $8.95", "Chow Mein", "Shrimp ..... 10"),
  ("Noon Bowls $8.95", "Chow Mein", "Pork"),
  ("LUNCH", "Chow Mein 8", "Pork 9"),
  ("From the Wok", "Chow Mein ..... 8", "Pork ..... 9"),
]

test "a line with a clock time is shown whole, and changes no dish" (picks: [u8; 3]) {
  hours = "{pick(days, picks[0])}{pick(clock_times, picks[1])}"
  whole = hours.replace("..... ", "")
  (heading, first, second) = lunch_sections[picks[2] % lunch_sections.size]
  top = "Golden Wok\n\nSOUPS\nWonton 4\n\n{heading}"
  plain = "{top}\n{first}\n{second}"

  var noted = shown(plain)
  noted[2].add(" - {whole}")
  expect shown("{top}\n{hours}\n{first}\n{second}") == noted
  expect shown("{plain}\n\n{hours}") == shown(plain) + ["Footer: {whole}"]

  for gap in ["\n", "\n\n"] {
    among = "{plain}{gap}{hours}\nTofu ..... 7"
    expect verdicts(typed(among)) == verdicts(typed(plain)) + ["Tofu 7"]

    // After a blank line it may be a heading, which is parted into a name and a note.
    expect shown(among).any(line => without_breaks(line).contains(without_breaks(whole)))
  }
}

fn without_breaks(text: Str) -> Text { text.replace(" - ", " ").replace(": ", " ") }

test "the price of a side that ends a description isn't the dish's, where the section has one" {
  curries = "Lotus\n\nCURRIES - all $14\nGreen Curry\ncoconut milk, with brown rice $2"
  expect verdicts(typed("{curries}\nRed Curry\ncoconut milk, basil ..... 16"))
    == ["Green Curry held", "Red Curry 16"]
  expect shown("Lotus\n\nPIZZA\nHawaiian\nham, pineapple, tomato 18")[1]
    == "Hawaiian, 18 - ham, pineapple, tomato"
}

// Each has a price of 14 for the dish that goes at the _.
const shared_prices: List<Text> = [
  "CURRIES - all $14\n_",
  "CURRIES\nAll 14\nRed Curry\n_",
  "CURRIES\nRed Curry\n_\nAll curries 14",
]

test "a dish whose only price ends its description is held, until that's typed or erased" (
  picks: [u8; 5],
) {
  words = pick(["coconut milk, with brown rice", "  With rice", "basil, rice is"], picks[0])
  price = pick(["$2", "2", "2.50", "$2.", "2/3", "($2)", "$2 each", "2 (V)", "sm 2 lg 3"], picks[1])
  description = "{words}{pick([" ", " - ", "\t"], picks[2])}{price}"
  above = pick(["", "  mild,\n"], picks[3])
  section = pick(shared_prices, picks[4]).replace("_", "Green Curry\n{above}{description}")
  var draft = typed("Lotus\n\n{section}")
  expect verdicts(draft).last() == "Green Curry held"

  entry = draft.outline().entries.last() else panic("it's the last dish")
  expect entry.fields.description == "{above} {description}".words().list().join(" ")
  draft.correct(Correction { spot: entry.spot, field: :price, was: entry.fields.price, now: "" })
  expect verdicts(draft).last() == "Green Curry 14"
  now = if entry.fields.sizes == "" and price != "2/3" { "2" } else { "2/3" }
  draft.correct(Correction { spot: entry.spot, field: :price, was: entry.fields.price, now })
  expect verdicts(draft).last() == "Green Curry {if price == "2/3" { "held" } else { now }}"
}

test "a dish is still sold at a price that has a dotted line or a line of its own" {
  lines = each("basil ..... 16", "basil . . . $16 (V)", "basil\n16", "basil...($16)", "  $16 each")
  section = each(shared_prices).replace("_", "Green Curry\n{lines}")
  expect verdicts(typed("Lotus\n\n{section}")).last() == "Green Curry 16"
}

test "a long line with a price after its name is held, and isn't the description of the dish above" {
  menu = """
    Lotus

    CURRIES - all $14
    Green Curry
    coconut milk, with brown rice $2
    Red Curry
    coconut milk, basil ..... 16
    Duck Curry 18 with pineapple
    Yellow Curry
    Comes with 2 sides and a drink
    """
  expect verdicts(typed(menu))
    == ["Green Curry held", "Red Curry 16", "Duck Curry 18 with pineapple held", "Yellow Curry 14"]
  expect listed(menu)
    == ["Red Curry, 16 - coconut milk, basil", "Yellow Curry, 14 - Comes with 2 sides and a drink"]
}

// The _ is at each kind of place under a shared price.
const among_curries: List<Text> = [
  "CURRIES - all 14\n_\nGreen Curry",
  "CURRIES - all 14\nGreen Curry\n_",
  "CURRIES $14\n_\nGreen Curry",
  "CURRIES $14\nGreen Curry\n_",
  "CURRIES - all 14\nGreen Curry\n  _",
  "CURRIES\nAll 14\nGreen Curry\n\n_",
  "CURRIES - all 14\nGreen Curry\n_\nRed Curry ..... 16",
]

test "a name and then a number is held, wherever it is under a shared price and whatever follows" (
  picks: [u8; 3],
) {
  name = pick(["Duck Curry", "Roast Duck Curry*", "DUCK CURRY", "Salt & Pepper Duck (V)"], picks[0])
  rest = pick(
    [
      " 18 with pineapple",
      " 18 with pineapple, basil and 2 kinds of rice.",
      " 18 With Pineapple",
      " 18 comes with rice and a small salad",
      " 18 boneless, in a red sauce",
      " 18 in red sauce",
      " 18/22 with pineapple and basil",
      " - 18 with pineapple",
    ],
    picks[1],
  )
  section = pick(among_curries, picks[2])
  menu = "Lotus\n\n{section.replace("_", "{name}{rest}")}"
  expect verdicts(typed(menu)).count(verdict => verdict.ends_with(" held")) == 1
  expect listed(menu).join("; ")
    == "Green Curry, 14{if section.contains("Red") { "; Red Curry, 16" } else { "" }}"
}

test "a line with a count, or one that's no dish, holds nothing under a shared price" {
  line = each(
    "Comes With 1 side and a small drink",
    "Two Skewers 6 oz each, with rice and salad",
    "Fish Tacos 3 tortillas with slaw and lime",
    "Fish Tacos - 2 soft tortillas",
    "Serves 2 hungry people, or more",
    "Add Chicken 3 to any of these",
    "\nGolden Lotus 418 Alder Street, by the park",
  )
  menu = "Lotus\n\nCURRIES - all 14\nGreen Curry\n{line}"
  expect verdicts(typed(menu)).all(verdict => verdict.ends_with(" 14"))
}

test "with no shared price, such a line is still a description" {
  expect shown("Lotus\n\nGRILL\nBurger ... 12\nAged Cheddar 12 month, on a toasted bun")[1..]
    == ["Burger, 12 - Aged Cheddar 12 month, on a toasted bun"]
}

test "letters at the end of a name with a choice stay as typed, and are explained at the foot" {
  menu = """
    Lotus

    MAINS
    Chicken or Tofu (V) ..... 12
    Beef or Pork Satay† ..... 9
    Tofu Salad (V) ..... 8

    (V) = vegan
    † = contains nuts
    """
  expect listed(menu)
    == ["Chicken or Tofu (V), 12", "Beef or Pork Satay, 9 [Contains nuts]", "Tofu Salad, 8 [Vegan]"]
  expect card_for(menu).legend.map(mark => "{mark.symbol} {mark.meaning}") == ["V Vegan"]
}

// The _ is a name with its symbols.
const lines_with_names: List<Text> = [
  "_", "_ ..... 9", "_ 9", "_ - with rice $9", "_ stir fried ... 9", "_ with rice ... 9",
  "Pho\n  add _ 3", "Pho (add _ 3)", "Pho - add _ 3",
]

test "no letters after a choice mark anything, though signs do, and the line is read as without them" (
  picks: [u8; 4],
  has_sign: Bool,
) {
  name =
    pick(["Beef or Tofu", "BEEF OR TOFU", "Green Curry Beef or Tofu", "Beef Or Tofu (2)"], picks[0])
  letters = pick(["(V)", "[vg]", "GF", "V, GF", "(V, GF)", "(V) (GF)", "GF*", "N"], picks[1])
  (line, sign) = (pick(lines_with_names, picks[2]), if has_sign { "†" } else { "" })
  menu = "Lotus\n\nMAINS - all 7\nRice\n{line}\n\nN = has nuts"
  plain = read(typed(menu.replace("_", "{name}{sign}"))).1.items()

  // "GF† stir fried" is a remark on any dish, as "GF noodles" is, so there the sign goes first.
  is_remark = (line.starts_with("_ stir") or line.starts_with("_ with")) and letters[0] is 'A'..='Z'
  order = pick(["! @", if is_remark { "! @" } else { " @!" }, "!  @"], picks[3])
  typed_name = "{name}{order.replace("!", sign)}"
  items = read(typed(menu.replace("_", typed_name.replace("@", letters)))).1.items()

  expect items.map(it => (it.spot, it.symbols, it.asking))
    == plain.map(it => (it.spot, it.symbols, it.asking))

  // A comma is dropped where a remark is parted from the name.
  expect items.any(item => {
    "{item.name} {item.description}".contains(letters)
      or (is_remark and "{item.name}, {item.description}".contains(letters))
  })
}

test "a name has a choice only by the word or, and then just the letters that follow it stay" {
  (line, meant) = each(
    ("Orange Pork (V) ... 9", "Orange Pork, 9 [Vegan]"),
    ("Tofu (V) - rice or noodles ... 9", "Tofu, 9 [Vegan] - rice or noodles"),
    ("(V) Rice or Noodles ... 9", "Rice or Noodles, 9 [Vegan]"),
    ("Rice or Noodles ... 9 (V)", "Rice or Noodles, 9 [Vegan]"),
    ("Beef or Tofu (V, †) ... 9", "Beef or Tofu (V, †), 9 [Has nuts]"),
    ("Beef or Tofu (4 pcs) (V)† ... 9", "Beef or Tofu (V), 9 [Has nuts] - 4 pcs"),
    ("Pho ... 9\nAdd ham 4 or tofu (V) 3", "Add tofu, 3 [Vegan]"),
    ("Pho ... 9\nAdd ham or tofu (2) V, GF 3", "Add ham or tofu V, GF, 3 - 2"),
    ("Pho ... 9\nAdd rice or noodles 3 (V)", "Add rice or noodles, 3 [Vegan]"),
  )
  expect listed("Lotus\n\nMAINS\n{line}\n\n(V) = vegan\n† = has nuts").last() == meant
}
