// Tells the owner why a dish is held, and offers the likely ways to release it.
import ./reading/fields { Field }
import ./reading/prices { typed_prices }
import ./rules/menu { Item, Price, Section }
import ./rules/quote { Hold, judge, judge_extra, sizes_of }

pub data Held { item: Item, hold: Hold }

pub fn Held.name(self) -> Str {
  if @item.name == "" { "one with no name" } else { @item.name }
}

pub fn held_dishes(section: Section) -> List<Held> {
  section.dishes.filter_map(dish => {
    :held(hold) = judge(dish.item, section.heading) else return none
    Held { item: dish.item, hold }
  })
}

// A price that no dish shares would vanish from the page, and its heading may really be a dish.
pub fn has_unused_price(section: Section) -> Bool {
  section.heading.asking is not :blank
    and not section.dishes.any(dish => dish.item.asking is :blank)
}

pub fn reason_for(hold: Hold) -> Text {
  match hold {
    :no_name => "It has no name."
    :no_price => "It has no price, and its section has none to share."
    :unreadable_price => "Its price can't be read. Type it like 9.50, 9/13 or MP."
    :unreadable_shared_price => "Its section's shared price can't be read."
    :other_sizes => "It has sizes of its own, so it needs prices of its own."
    :miscount(prices, sizes) =>
      "It has {prices.with_noun("price", "prices")} for {sizes.with_noun("size", "sizes")}."
  }
}

// A correction that the owner can make with one click.
pub data Remedy { label: Text, field: Field, text: Text }

pub fn remedies_for(dish: Item, heading: Item) -> List<Remedy> {
  if judge(dish, heading) is not :held(:miscount(_, _)) { return [] }
  :prices(prices) = dish.asking else return []
  match prices[..] {
    [price] => remedies_for_one(price, sizes_of(dish, heading))
    [_, _] => [name_sizes("Small / Large")]
    [_, _, _] => [name_sizes("Small / Medium / Large")]
    else => []
  }
}

fn remedies_for_one(price: Price, sizes: [Text]) -> List<Remedy> {
  var remedies: List<Remedy> = [Remedy { label: "One size", field: :sizes, text: "One size" }]
  for at, size in sizes {
    prices =
      List.filled_by(sizes.size, other => if other == at { price } else { Price.not_offered })
    remedies.push(Remedy { label: "{size} only", field: :price, text: typed_prices(prices) })
  }

  remedies
}

fn name_sizes(sizes: Str) -> Remedy {
  Remedy { label: "Call them {sizes}", field: :sizes, text: sizes }
}

// An extra, and why it's held if it is. `dish` is none for one that goes with its whole section.
pub data Extra { item: Item, dish: Text?, hold: Hold? }

pub fn extras_in(section: Section) -> List<Extra> {
  heading = section.heading
  of_dishes = section.dishes.flat_map(dish => {
    dish.extras.map(extra => reviewed(extra, dish.item.name, sizes_of(dish.item, heading)))
  })

  of_dishes + section.extras.map(extra => reviewed(extra, none, sizes_of(heading, heading)))
}

fn reviewed(item: Item, dish: Text?, sizes: [Text]) -> Extra {
  Extra { item, dish, hold: if judge_extra(item, sizes) is :held(hold) { hold } else { none } }
}
