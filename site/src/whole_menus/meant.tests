// A menu as its owner means it, and a plain model of what she should get from it. The model is
// written from README.md, and uses none of the program's code.

pub type Cost = cents(Int) | market | dash

pub type Kind = heading | dish | dish_extra | section_extra

pub data Thing {
  kind: Kind,
  name: Text,
  about: Text = "",
  symbols: List<Text> = [],
  costs: List<Cost> = [],
  is_mistyped: Bool = false,
  sizes: List<Text> = [],
}

pub data Sign { symbol: Text, meaning: Text, is_label: Bool = false }

pub data Meant {
  intro: List<Text> = [],
  things: List<Thing> = [],
  signs: List<Sign> = [],
  footer: Text = "",
  before_price: Text = "",
}

// A size and what it costs.
data Sold { size: Text, cost: Cost }

// The position of the nearest thing of a kind, at or above `at`.
fn Meant.above(self, at: Int, kind: Kind) -> Int {
  @things[..at + 1].find_last_where(thing => thing.kind == kind) else panic("it's typed under one")
}

// The things of a kind that belong to the heading or the dish at `at`.
fn Meant.under(self, at: Int, kind: Kind) -> List<Int> {
  @all(kind).filter(other => other > at and @above(other, @things[at].kind) == at)
}

fn Meant.all(self, kind: Kind) -> List<Int> {
  List.filled_by(@things.size, at => Int(at)).filter(at => @things[at].kind == kind)
}

fn Meant.sizes(self, at: Int) -> List<Text> {
  thing = @things[at]
  if not thing.sizes.is_empty() { return thing.sizes }
  match thing.kind {
    :heading => [""]
    :dish_extra => @sizes(@above(at, :dish))
    else => @sizes(@above(at, :heading))
  }
}

// The position of the thing whose prices these are.
fn Meant.source(self, at: Int) -> Int {
  thing = @things[at]
  is_shared = thing.kind == :dish and thing.costs.is_empty() and not thing.is_mistyped
  if is_shared { @above(at, :heading) } else { at }
}

// What a dish or an extra costs, or none if it's held.
fn Meant.sold(self, at: Int) -> List<Sold>? {
  (source, sizes) = (@things[@source(at)], @sizes(at))
  if source.is_mistyped { return none }
  if @things[at].kind != :dish and source.costs.size <= 1 {
    return source.costs.map(cost => Sold { size: "", cost })
  }

  if source.costs.size != sizes.size { return none }
  if not source.sizes.is_empty() and source.sizes != sizes { return none }
  List.filled_by(sizes.size, i => Sold { size: sizes[i], cost: source.costs[i] })
}

fn Meant.is_shown(self, at: Int) -> Bool {
  match @things[at].kind {
    :heading => {
      dishes = @under(at, :dish)
      dishes.is_empty() or dishes.any(dish => @is_shown(dish))
    }
    :dish => @sold(at) is not none
    :dish_extra => @sold(at) is not none and @is_shown(@above(at, :dish))
    :section_extra => @sold(at) is not none and @is_shown(@above(at, :heading))
  }
}

fn Meant.shown(self) -> List<Int> {
  List.filled_by(@things.size, at => Int(at)).filter(at => @is_shown(at))
}

// The names of the things of these kinds that aren't on the page.
pub fn Meant.left_off(self, kinds: [Kind]) -> List<Text> {
  kinds.flat_map(kind => @all(kind)).filter(at => not @is_shown(at)).map(at => @things[at].name)
}

fn Meant.offers(self, at: Int) -> List<Sold> {
  if @things[at].kind == :heading { [] } else { @sold(at) else panic("it isn't held") }
}

fn Meant.written(self, cost: Cost) -> Text {
  :cents(cents) = cost else return if cost == :market { "Market price" } else { "–" }
  if cents == 0 { return "Free" }
  has_cents = @shown().flat_map(at => @offers(at)).any(it => it.cost is :cents(n) and n % 100 != 0)
  "{@before_price}{cents / 100}{if has_cents { ".{(cents % 100).zero_pad(2)}" } else { "" }}"
}

fn Meant.signs_on(self, at: Int) -> List<Sign> {
  @things[at].symbols.filter_map(symbol => @signs.first_where(sign => sign.symbol == symbol))
}

// Each piece of text on the page, in the order that a diner reads them.
pub fn Meant.page(self) -> Text {
  headings = @all(:heading).filter(at => @is_shown(at))
  var words = @intro
  if headings.size >= 2 { words.extend(headings.map(at => @things[at].name)) }
  for at in @shown() { words.append(@words_for(at)) }
  for sign in @signs {
    is_beside_dish = sign.is_label and @shown().any(at => @signs_on(at).has(sign))
    is_mentioned = @things.any(thing => thing.about.contains(sign.symbol))
    if sign.meaning != "" and (is_mentioned or not is_beside_dish) {
      words.extend([sign.symbol, sign.meaning])
    }
  }

  words.push(@footer)
  words.join(" ").words().list().join(" ")
}

fn Meant.words_for(self, at: Int) -> List<Text> {
  thing = @things[at]
  symbols = @signs_on(at).filter(sign => not sign.is_label).map(sign => sign.symbol).join(" ")
  labels = @signs_on(at).filter(sign => sign.is_label).map(sign => sign.meaning).join(" ")
  if thing.kind == :heading {
    has_columns = @under(at, :dish).any(dish => @is_shown(dish) and @sizes(dish) == thing.sizes)
    columns = if has_columns { thing.sizes.join(" ") } else { "" }
    return [thing.name, symbols, thing.about, labels, columns]
  }

  if thing.kind != :dish {
    prices = @offers(at).map(it => {
      plus = if it.cost is :cents(1..=999_999) { "+" } else { "" }
      "{it.size} {plus}{@written(it.cost)}"
    })

    return [thing.name, symbols, thing.about, labels, prices.join(" / ")]
  }

  // Prices that aren't in the section's columns go under the description, and leave out a dash.
  is_beside = @sizes(at) == @sizes(@above(at, :heading))
  offers = @offers(at).filter(it => is_beside or it.cost != :dash)
  prices = offers.map(it => "{it.size} {@written(it.cost)}").join(" ")
  if is_beside {
    [thing.name, symbols, prices, thing.about, labels]
  } else {
    [thing.name, symbols, thing.about, prices, labels]
  }
}
