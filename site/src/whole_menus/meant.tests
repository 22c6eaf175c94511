// A menu as its owner means it, and a plain model of what she should get from it. The model is
// written from README.md, and uses none of the program's code.

pub type Cost = cents(Int) | market | dash

pub type Kind = heading | dish | dish_extra | section_extra

pub data Thing {
  kind: Kind,
  // The lines that it was typed on, which count from 1, and its place among the extras there.
  line: Int,
  last_line: Int = 0,
  part: Int = 0,
  name: Text,
  about: Text = "",
  symbols: List<Text> = [],
  costs: List<Cost> = [],
  is_mistyped: Bool = false,
  sizes: List<Text> = [],
  is_chosen: Bool = false,
  // What she typed over its new price, if that can be read.
  own: List<Cost> = [],
}

pub data Rise {
  is_percent: Bool = false,
  // In tenths of a percent, or else in cents.
  by: Int = 0,
  endings: List<Int> = [],
  is_nearest: Bool = false,
}

// Tries each cent in turn.
fn Rise.applied(self, cents: Int) -> Int {
  var target = cents + if @is_percent { 0 } else { @by }
  while @is_percent and 1000 * target < cents * (1000 + @by) { target += 1 }
  for distance in 0..100 {
    if @likes(target + distance) { return target + distance }
    lower = target - distance
    if @is_nearest and lower > cents and @likes(lower) { return lower }
  }

  panic("each ending comes round within a dollar")
}

fn Rise.likes(self, cents: Int) -> Bool { @endings.is_empty() or @endings.has(cents % 100) }

// What a thing's own prices become. Hers are used only if every size can go to them.
fn Rise.costs_of(self, thing: Thing) -> List<Cost> {
  if not thing.is_chosen { return thing.costs }
  var is_usable = thing.own.size == thing.costs.size
  for at, own in thing.own {
    is_higher = (thing.costs.get(at), own) is (some(:cents(was)), :cents(now)) and now > was
    if not is_higher and thing.costs.get(at) != own { is_usable = false }
  }

  if is_usable { return thing.own }
  thing.costs.map(cost => if cost is :cents(cents) and cents > 0 {
    :cents(@applied(cents))
  } else {
    cost
  })
}

pub data Sign { symbol: Text, meaning: Text, is_label: Bool = false }

pub data Meant {
  intro: List<Text> = [],
  things: List<Thing> = [],
  signs: List<Sign> = [],
  footer: Text = "",
  before_price: Text = "",
  after_price: Text = "",
  point: Text = ".",
  rise: Rise = Rise {},
}

// A size and what it costs.
data Sold { size: Text, cost: Cost }

// The position of the nearest thing of a kind, at or above `at`.
pub fn Meant.above(self, at: Int, kind: Kind) -> Int {
  @things[..at + 1].find_last_where(thing => thing.kind == kind) else panic("it's typed under one")
}

// The things of a kind that belong to the heading or the dish at `at`.
fn Meant.under(self, at: Int, kind: Kind) -> List<Int> {
  @all(kind).filter(other => other > at and @above(other, @things[at].kind) == at)
}

fn Meant.all(self, kind: Kind) -> List<Int> {
  List.filled_by(@things.size, at => Int(at)).filter(at => @things[at].kind == kind)
}

fn Meant.sizes(self, at: Int) -> List<Text> {
  thing = @things[at]
  if not thing.sizes.is_empty() { return thing.sizes }
  match thing.kind {
    :heading => [""]
    :dish_extra => @sizes(@above(at, :dish))
    else => @sizes(@above(at, :heading))
  }
}

// The position of the thing whose prices these are.
fn Meant.source(self, at: Int) -> Int {
  thing = @things[at]
  is_shared = thing.kind == :dish and thing.costs.is_empty() and not thing.is_mistyped
  if is_shared { @above(at, :heading) } else { at }
}

// The names of the dishes that have no price but this heading's.
pub fn Meant.sharing(self, heading: Int) -> List<Text> {
  @all(:dish).filter(at => @source(at) == heading).map(at => @things[at].name)
}

// What a dish or an extra costs, or none if it's held.
fn Meant.sold(self, at: Int) -> List<Sold>? {
  (source, sizes) = (@things[@source(at)], @sizes(at))
  if source.is_mistyped { return none }
  if @things[at].kind != :dish and source.costs.size <= 1 {
    return source.costs.map(cost => Sold { size: "", cost })
  }

  if source.costs.size != sizes.size { return none }
  if not source.sizes.is_empty() and source.sizes != sizes { return none }
  List.filled_by(sizes.size, i => Sold { size: sizes[i], cost: source.costs[i] })
}

fn Meant.is_shown(self, at: Int) -> Bool {
  match @things[at].kind {
    :heading => {
      dishes = @under(at, :dish)
      dishes.is_empty() or dishes.any(dish => @is_shown(dish))
    }
    :dish => @sold(at) is not none
    :dish_extra => @sold(at) is not none and @is_shown(@above(at, :dish))
    :section_extra => @sold(at) is not none and @is_shown(@above(at, :heading))
  }
}

fn Meant.shown(self) -> List<Int> {
  List.filled_by(@things.size, at => Int(at)).filter(at => @is_shown(at))
}

// The names of the things of these kinds that aren't on the page.
pub fn Meant.left_off(self, kinds: [Kind]) -> List<Text> {
  kinds.flat_map(kind => @all(kind)).filter(at => not @is_shown(at)).map(at => @things[at].name)
}

fn Meant.old_offers(self, at: Int) -> List<Sold> {
  if @things[at].kind == :heading { [] } else { @sold(at) else panic("it isn't held") }
}

fn Meant.offers(self, at: Int) -> List<Sold> {
  (offers, costs) = (@old_offers(at), @rise.costs_of(@things[@source(at)]))
  List.filled_by(offers.size, i => Sold { ..offers[i], cost: costs[i] })
}

fn Meant.figure(self, cents: Int) -> Text { "{cents / 100}{@point}{(cents % 100).zero_pad(2)}" }

// The rows of the list of changes.
pub fn Meant.changes(self) -> List<List<Text>> {
  var rows = List<List<Text>>()
  for at in @shown() {
    thing = @things[at]
    section = @things[@above(at, :heading)].name
    dish = if thing.kind == :dish_extra { "{@things[@above(at, :dish)].name}: " } else { "" }
    for i, offer in @offers(at) {
      (:cents(was), :cents(now)) = (@old_offers(at)[i].cost, offer.cost) else continue
      if now == was { continue }
      names: List<Text> = [section, "{dish}{thing.name}", offer.size]
      rows.push(names + [was, now, now - was].map(cents => @figure(cents)))
    }
  }

  rows
}

fn Meant.written(self, cost: Cost, has_cents: Bool) -> Text {
  :cents(cents) = cost else return if cost == :market { "Market price" } else { "–" }
  if cents == 0 { return "Free" }
  "{@before_price}{if has_cents { @figure(cents) } else { "{cents / 100}" }}{@after_price}"
}

fn Meant.signs_on(self, at: Int) -> List<Sign> {
  @things[at].symbols.filter_map(symbol => @signs.first_where(sign => sign.symbol == symbol))
}

// Each piece of text on the page, in the order that a diner reads them.
pub fn Meant.page(self) -> Text {
  headings = @all(:heading).filter(at => @is_shown(at))
  var words = @intro
  if headings.size >= 2 { words.extend(headings.map(at => @things[at].name)) }
  has_cents = @shown().flat_map(at => @offers(at)).any(it => it.cost is :cents(n) and n % 100 != 0)
  for at in @shown() { words.append(@words_for(at, has_cents)) }
  for sign in @signs {
    is_beside_dish = sign.is_label and @shown().any(at => @signs_on(at).has(sign))
    is_mentioned = @things.any(thing => thing.about.contains(sign.symbol))
    if sign.meaning != "" and (is_mentioned or not is_beside_dish) {
      words.extend([sign.symbol, sign.meaning])
    }
  }

  words.push(@footer)
  words.join(" ").words().list().join(" ")
}

fn Meant.words_for(self, at: Int, has_cents: Bool) -> List<Text> {
  thing = @things[at]
  symbols = @signs_on(at).filter(sign => not sign.is_label).map(sign => sign.symbol).join(" ")
  labels = @signs_on(at).filter(sign => sign.is_label).map(sign => sign.meaning).join(" ")
  if thing.kind == :heading {
    has_columns = @under(at, :dish).any(dish => @is_shown(dish) and @sizes(dish) == thing.sizes)
    columns = if has_columns { thing.sizes.join(" ") } else { "" }
    return [thing.name, symbols, thing.about, labels, columns]
  }

  if thing.kind != :dish {
    prices = @offers(at).map(it => {
      plus = if it.cost is :cents(1..=999_999) { "+" } else { "" }
      "{it.size} {plus}{@written(it.cost, has_cents)}"
    })

    return [thing.name, symbols, thing.about, labels, prices.join(" / ")]
  }

  // Prices that aren't in the section's columns go under the description, and leave out a dash.
  is_beside = @sizes(at) == @sizes(@above(at, :heading))
  offers = @offers(at).filter(it => is_beside or it.cost != :dash)
  prices = offers.map(it => "{it.size} {@written(it.cost, has_cents)}").join(" ")
  if is_beside {
    [thing.name, symbols, prices, thing.about, labels]
  } else {
    [thing.name, symbols, thing.about, prices, labels]
  }
}

// Each number that keeping changes in the text, which was `typed` as those things, and what it
// becomes. A corrected price stays, and so does a heading's that no dish shares.
pub fn Meant.rewritten(self, typed: [Thing]) -> List<(Text, Text)> {
  var numbers = List<(Text, Text)>()
  for at, thing in @things {
    is_as_typed =
      typed.any(it => it.line == thing.line and it.part == thing.part and it.costs == thing.costs)
    is_unused = thing.kind == :heading and @sharing(at).is_empty()
    if not thing.is_chosen or not is_as_typed or is_unused { continue }
    for i, cost in @rise.costs_of(thing) {
      (:cents(was), :cents(now)) = (thing.costs[i], cost) else continue
      (before, after) =
        ("{was / 100}.{(was % 100).zero_pad(2)}", "{now / 100}.{(now % 100).zero_pad(2)}")
      if now == was { continue }
      numbers.push(
        (before.trim_suffix(".00"), if was % 100 == 0 { after.trim_suffix(".00") } else { after })
      )
    }
  }

  numbers
}
