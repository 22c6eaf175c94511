// Makes up a menu that mixes shared prices, sizes, notes, symbols and extras, and types it out.
import ./meant { Cost, Kind, Meant, Sign, Thing }

// Makes choices from generated bytes, so that a menu that fails a test is shrunk.
pub data Dice { rolls: List<u8>, used: Int = 0 }

pub fn Dice.below(edit self, limit: Int) -> Int {
  @used += 1
  Int(@rolls[@used % @rolls.size]) % limit
}

pub fn Dice.one_in(edit self, count: Int) -> Bool { @below(count) == count - 1 }

pub fn Dice.pick(edit self, choices: [Text]) -> Text { choices[@below(choices.size)] }

pub fn Dice.costs(edit self, count: Int) -> List<Cost> {
  first = 100 * (1 + @below(30)) + [0, 0, 50, 95, 5][@below(5)]
  var costs = List.filled_by(count, at => Cost.cents(first + 200 * at))
  if count >= 2 and @one_in(6) { costs[@below(count)] = :dash }
  costs
}

pub fn Dice.symbols(edit self) -> List<Text> {
  @pick(["", "", "", "*", "†", "^", "* †", "† V", "V"]).words().list().map(word => "{word}")
}

pub fn typed_costs(costs: [Cost], sign: Str = "", between: Str = "/") -> Text {
  prices = costs.map(cost => match cost {
    :cents(cents) if cents % 100 == 0 => "{sign}{cents / 100}"
    :cents(cents) => "{sign}{cents / 100}.{(cents % 100).zero_pad(2)}"
    :market => "MP"
    :dash => "-"
  })

  prices.join(if costs.has(:dash) { "/" } else { between })
}

fn typed_symbols(symbols: [Text]) -> Text {
  symbols.map(symbol => if symbol == "V" { " (V)" } else { symbol }).join("")
}

const headings: List<Text> = ["SOUPS", "FROM THE WOK", "CURRIES"]
const size_lists: List<List<Text>> = [[], ["Cup", "Bowl"], [], ["Small", "Medium", "Large"]]

const dishes: List<Text> = [
  "Tom Yum", "Pad Thai", "Larb", "Bean and Cheese", "BBQ Pork", "Green Papaya", "Crispy Duck",
  "Khao Soi", "Massaman",
]

const toppings = """
  tofu shrimp egg ham rice roti basil chili lime crab beef kale corn feta mint okra peas tuna yam
  cashews leeks squid lamb clams
  """

const descriptions: List<Text> = [
  "lemongrass, lime leaf, mushrooms",
  "a vegan favorite, spicy and gluten free",
  "with chicken, or tofu (V)",
  "good for 2",
]

pub data Typing { meant: Meant, lines: List<Text> }

pub fn made_up(edit dice: Dice) -> Typing {
  intro: List<Text> = ["Golden Lotus", "Tuesday to Sunday, 11am to 9pm"]
  signs: List<Sign> = [
    Sign { symbol: "*", meaning: "Spicy", is_label: true },
    Sign { symbol: "†", meaning: "May be served raw or undercooked" },
    Sign { symbol: "V", meaning: "Vegan", is_label: true },
    Sign { symbol: "^", meaning: "" },
  ]

  footer = "Please tell us about any allergies."
  meant = Meant { intro, signs, footer, before_price: dice.pick(["", "$"]) }
  var typing = Typing { meant, lines: intro }
  for name in headings[..1 + dice.below(3)] { typing.add_section(edit dice, name) }
  typing.lines.extend(["", "* spicy   † may be served raw or undercooked", "(V) = vegan", footer])

  // A menu with no amounts has nowhere to show its currency.
  if not typing.lines.any(line => line.has('$')) { typing.meant.before_price = "" }
  typing
}

fn Typing.price(self, costs: [Cost], between: Str = "/") -> Text {
  typed_costs(costs, sign: @meant.before_price, between: between)
}

fn Typing.add(edit self, take thing: Thing) { @meant.things.push(thing) }

fn Typing.end_line_with(edit self, text: Str) { @lines[@lines.size - 1].add(text) }

// There's usually one price for each size.
fn price_count(edit dice: Dice, sizes: Int) -> Int {
  if dice.one_in(6) { 1 + dice.below(3) } else { max(sizes, 1) }
}

fn Typing.add_section(edit self, edit dice: Dice, name: Str) {
  var heading = Thing {
    kind: :heading,
    line: @lines.size + 2,
    name,
    sizes: size_lists[dice.below(4)],
  }

  if dice.one_in(4) { heading.symbols = dice.symbols() }
  @lines.extend(["", "{name}{typed_symbols(heading.symbols)}"])

  var below = List<Text>()
  if not heading.sizes.is_empty() {
    match dice.below(3) {
      0 => @end_line_with(" ({heading.sizes.join("/").lower_ascii()})")
      1 => @end_line_with("     {heading.sizes.join("   ")}")
      else => below.push(heading.sizes.join(" / "))
    }
  }

  if dice.one_in(2) {
    count = price_count(edit dice, heading.sizes.size)
    heading.costs = dice.costs(count).filter(cost => cost != :dash)
    shared = @price(heading.costs)
    if dice.one_in(2) { @end_line_with(" - all {shared}") } else { below.push("All {shared}") }
  }

  heading.about = dice.pick(["", "All served with rice", "Mon-Fri 11am-3pm", "Made fresh daily."])
  if heading.about != "" { below.push(heading.about) }
  @lines.append(below)
  @add(heading)
  for _ in 0..=dice.below(3) { @add_dish(edit dice, heading) }
  if dice.one_in(2) {
    @lines.push("")
    @end_line_with(@extras(edit dice, :section_extra, heading.sizes.size))
  }
}

fn Typing.count(self, kind: Kind) -> Int { @meant.things.count(thing => thing.kind == kind) }

fn Typing.add_dish(edit self, edit dice: Dice, heading: Thing) {
  var dish = Thing {
    kind: :dish,
    line: @lines.size + 1,
    name: dishes[@count(:dish)],
    symbols: dice.symbols(),
  }

  if dice.one_in(2) { dish.about = dice.pick(descriptions) }
  @lines.push("{dish.name}{typed_symbols(dish.symbols)}")

  is_priced = heading.costs.is_empty() or dice.one_in(2)
  if is_priced { @add_own_price(edit dice, edit dish, heading.sizes.size) }
  if dish.about != "" { @lines.push("  {dish.about}") }
  size_count = (if dish.sizes.is_empty() { heading.sizes } else { dish.sizes }).size
  can_end_in_extras = not dish.is_mistyped and dish.about == ""
  at = @meant.things.size
  @add(dish)

  if dice.one_in(3) {
    is_inline = can_end_in_extras and dice.one_in(2)
    if not is_inline { @lines.push("") }
    extras = @extras(edit dice, :dish_extra, size_count)
    @end_line_with(if is_inline { " ({extras})" } else { "  {extras}" })
  }

  @meant.things[at].last_line = @lines.size
}

fn Typing.add_own_price(edit self, edit dice: Dice, edit dish: Thing, sizes: Int) {
  match dice.below(12) {
    8 => {
      dish.is_mistyped = true
      @end_line_with(" ..... 12.5O")
    }
    9 => {
      dish.costs = [:market]
      @end_line_with(" ..... MP")
    }
    10 | 11 => {
      (dish.sizes, dish.costs) = (["Half", "Whole"], dice.costs(1) + dice.costs(1))
      (half, whole) = (@price(dish.costs[..1]), @price(dish.costs[1..]))
      if dice.one_in(2) {
        @end_line_with(" ..... half {half} / whole {whole}")
      } else {
        @lines.extend(["Half {half}", "Whole {whole}"])
      }
    }
    else => {
      count = price_count(edit dice, sizes)
      dish.costs = dice.costs(count)
      prices = @price(dish.costs, between: dice.pick(["/", "  ", "\t"]))
      @end_line_with("{dice.pick([" ..... ", "\t", " . . . . "])}{prices}")
    }
  }
}

// Adds one or two extras, and gives the words that the last line is to end in.
fn Typing.extras(edit self, edit dice: Dice, kind: Kind, sizes: Int) -> Text {
  var typed = List<Text>()
  for at in 0..=dice.below(2) {
    topping = toppings.words().list()[@count(:dish_extra) + @count(:section_extra)]
    count = if dice.one_in(2) { price_count(edit dice, sizes) } else { 1 }
    extra = Thing {
      kind,
      line: @lines.size,
      last_line: @lines.size,
      part: at + 1,
      name: "Add {topping}",
      about: dice.pick(["", "", "2 pcs"]),
      symbols: dice.symbols(),
      costs: dice.costs(count),
    }

    remark = if extra.about == "" { "" } else { " ({extra.about})" }
    name = "{if at == 0 { "add " } else { "" }}{topping}{remark}{typed_symbols(extra.symbols)}"
    typed.push("{name} {@price(extra.costs)}")
    @add(extra)
  }

  typed.join(", ")
}
