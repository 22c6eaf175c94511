// Tells the owner what's left off the page and why, and offers the likely ways to release a dish.
import ./reading/fields { Field }
import ./reading/prices { typed_prices }
import ./rules/card { is_all_held, is_dish_extra_ready, is_extra_ready, is_on, publish }
import ./rules/marks { Mark }
import ./rules/menu { Dish, Item, Menu, Price, Section, Spot }
import ./rules/quote { Hold, judge, judge_extra, sizes_of }
import ./rules/raise { Raise }

pub data Held { item: Item, hold: Hold }

pub fn Held.name(self) -> Str { name_of(@item) }

pub fn name_of(item: Item) -> Str {
  if item.name == "" { "one with no name" } else { item.name }
}

pub fn held_dishes(section: Section) -> List<Held> {
  claim every dish in section.dishes {
    if judge(dish.item, section.heading) is :held(hold) {
      result.has(Held { item: dish.item, hold })
    }
  }

  claim every held in result {
    judge(held.item, section.heading) == :held(held.hold)
      and any dish in section.dishes { dish.item == held.item }
  }

  section.dishes.filter_map(dish => {
    :held(hold) = judge(dish.item, section.heading) else return none
    Held { item: dish.item, hold }
  })
}

// A price that no dish shares would vanish from the page, and its heading may really be a dish.
pub fn has_unused_price(section: Section) -> Bool {
  spec heading = section.heading

  // A section's price is pointed out unless a dish is sold at it, or is held while it waits for it.
  claim result
    == (heading.asking is not :blank and not any dish in section.dishes {
      match judge(dish.item, heading) {
        :quoted(quote) => dish.item.asking is :blank and heading.asking == :prices(quote.prices)
        :held(_) => dish.item.asking is :blank
      }
    })

  section.heading.asking is not :blank
    and not section.dishes.any(dish => dish.item.asking is :blank)
}

// So would sizes that nothing comes in, and a line such as "Coke/Sprite" may really be a dish.
pub fn has_unused_sizes(section: Section) -> Bool {
  heading = section.heading
  not heading.sizes.is_empty()
    and not section.dishes.any(dish => sizes_of(dish.item, heading) == heading.sizes)
    and not section.extras.any(
      extra => judge_extra(extra, heading.sizes) is :quoted(quote) and quote.sizes == heading.sizes
    )
}

pub fn reason_for(hold: Hold) -> Text {
  match hold {
    :no_name => "It has no name."
    :no_price => "It has no price, and its section has none to share."
    :unreadable_price => "Its price can't be read. Type it like 9.50, 9/13 or MP."
    :loose_price => "Its price ends its description, so it may be for a side. Type its price, or erase that to use the section's."
    :unreadable_shared_price => "Its section's shared price can't be read."
    :other_sizes => "It has sizes of its own, so it needs prices of its own."
    :miscount(prices, sizes) =>
      "It has {prices.with_noun("price", "prices")} for {sizes.with_noun("size", "sizes")}."
  }
}

// A correction that the owner can make with one click.
pub data Remedy { label: Text, field: Field, text: Text }

pub fn remedies_for(dish: Item, heading: Item) -> List<Remedy> {
  if judge(dish, heading) is not :held(:miscount(_, _)) { return [] }
  :prices(prices) = dish.asking else return []
  match prices[..] {
    [price] => remedies_for_one(price, sizes_of(dish, heading))
    [_, _] => [name_sizes("Small / Large")]
    [_, _, _] => [name_sizes("Small / Medium / Large")]
    else => []
  }
}

fn remedies_for_one(price: Price, sizes: [Text]) -> List<Remedy> {
  var remedies: List<Remedy> = [Remedy { label: "One size", field: :sizes, text: "One size" }]
  for at, size in sizes {
    prices =
      List.filled_by(sizes.size, other => if other == at { price } else { Price.not_offered })
    remedies.push(Remedy { label: "{size} only", field: :price, text: typed_prices(prices) })
  }

  remedies
}

fn name_sizes(sizes: Str) -> Remedy {
  Remedy { label: "Call them {sizes}", field: :sizes, text: sizes }
}

// An extra, and why it's held if it is. `dish` is none for one that goes with its whole section.
// One that's waiting has no fault of its own, but is off the page with its dish or its section.
pub data Extra { item: Item, dish: Text?, hold: Hold?, is_waiting: Bool }

pub fn Extra.name(self) -> Text {
  if @dish is some(dish) and dish != "" { "{name_of(@item)} ({dish})" } else { name_of(@item) }
}

// Whether an item is one of the section's extras, and can't go on the card as things stand.
spec fn is_stuck(item: Item, section: Section) -> Bool {
  (section.extras.has(item) and not is_extra_ready(item, section)) or any dish in section.dishes {
    dish.extras.has(item) and not is_dish_extra_ready(item, dish, section)
  }
}

spec fn is_flagged(extra: Extra) -> Bool { extra.hold is not none or extra.is_waiting }

pub fn extras_in(section: Section) -> List<Extra> {
  claim every item: Item {
    is_stuck(item, section) == any extra in result { extra.item == item and is_flagged(extra) }
  }

  heading = section.heading
  is_off = is_all_held(section)
  section.dishes.flat_map(dish => extras_on(dish, heading))
    + section.extras.map(extra => reviewed(extra, none, sizes_of(heading, heading), is_off))
}

fn extras_on(dish: Dish, heading: Item) -> List<Extra> {
  is_off = judge(dish.item, heading) is :held(_)
  dish.extras.map(extra => reviewed(extra, dish.item.name, sizes_of(dish.item, heading), is_off))
}

fn reviewed(item: Item, dish: Text?, sizes: [Text], is_owner_off: Bool) -> Extra {
  hold: Hold? = if judge_extra(item, sizes) is :held(why) { why } else { none }
  Extra { item, dish, hold, is_waiting: is_owner_off and hold is none }
}

// What isn't on the card. The last step names all of it.
pub data LeftOff {
  sections: List<Section>,
  dishes: List<Held>,
  held_extras: List<Extra>,
  waiting_extras: List<Extra>,
}

pub fn left_off(menu: Menu) -> LeftOff {
  claim every section in menu.sections {
    every dish in section.dishes {
      judge(dish.item, section.heading) is :quoted(_) or result.has(dish.item.spot)
    }
  }

  claim every section in menu.sections {
    every item: Item { not is_stuck(item, section) or result.has(item.spot) }
  }

  // There are no false alarms.
  claim every section in result.sections { menu.sections.has(section) and is_all_held(section) }
  claim every held in result.dishes {
    any section in menu.sections { held_dishes(section).has(held) }
  }

  claim every extra in result.held_extras + result.waiting_extras {
    any section in menu.sections { is_stuck(extra.item, section) }
  }

  extras = menu.sections.flat_map(extras_in)
  LeftOff {
    sections: menu.sections.filter(is_all_held),
    dishes: menu.sections.flat_map(held_dishes),
    held_extras: extras.filter(extra => extra.hold is not none),
    waiting_extras: extras.filter(extra => extra.is_waiting),
  }
}

pub fn LeftOff.has(self, spot: Spot) -> Bool {
  @sections.any(section => section.heading.spot == spot)
    or @dishes.any(held => held.item.spot == spot)
    or @held_extras.any(extra => extra.item.spot == spot)
    or @waiting_extras.any(extra => extra.item.spot == spot)
}

// Nothing on the menu vanishes without a word: it's on the card, or among what's left off.
pub proof fn nothing_is_lost(menu: Menu, legend: [Mark], raise: Raise) {
  spec card = publish(menu, legend, raise)
  spec off = left_off(menu)

  claim every section in menu.sections {
    is_on(card, section.heading.spot) or off.has(section.heading.spot)
  }

  claim every section in menu.sections {
    every dish in section.dishes { is_on(card, dish.item.spot) or off.has(dish.item.spot) }
  }

  claim every section in menu.sections {
    every extra in section.extras { is_on(card, extra.spot) or off.has(extra.spot) }
  }

  claim every section in menu.sections {
    every dish in section.dishes {
      every extra in dish.extras { is_on(card, extra.spot) or off.has(extra.spot) }
    }
  }
}
