// A menu as the owner means it, once her typing has been read and corrected.
import ./doubt { Doubt }

pub type Cents = Int where it >= 0

// `not_offered` is the dash in "-/13", which keeps the place of a size that a dish doesn't come in.
pub type Price = amount(Cents) | market | not_offered

// What stands where a price belongs. A price that can't be read is kept apart from a blank, since
// only a blank may be filled in from the section.
pub type Asking = blank | unreadable | prices(List<Price>)

// Where something was typed. `line` is a line's id, and `part` tells apart the extras on one line.
pub data Spot { line: Int, part: Int = 0 }

// A heading, a dish or an extra. A heading's description is its note, such as "All served with
// rice", and its prices and sizes are those that its dishes share.
pub data Item {
  spot: Spot,
  name: Text,
  description: Text = "",
  symbols: List<Text> = [],
  asking: Asking = :blank,
  // Why its price can't be read, unless she has typed over that.
  doubt: Doubt? = none,
  sizes: List<Text> = [],
  // What she typed over its new price in the Raise step.
  new_asking: Asking = :blank,
}

pub data Dish { item: Item, extras: List<Item> = [] }

pub data Section { heading: Item, dishes: List<Dish> = [], extras: List<Item> = [] }

pub data Menu {
  title: Text = "",
  intro: List<Text> = [],
  sections: List<Section> = [],
  footer: List<Text> = [],
}

// The heading, then each dish with its extras, and then the section's own extras.
pub fn Section.items(self) -> List<Item> {
  [@heading] + @dishes.flat_map(dish => [dish.item] + dish.extras) + @extras
}

pub fn Menu.items(self) -> List<Item> { @sections.flat_map(section => section.items()) }

// The text that's shown just as it was typed.
pub fn Menu.wording(self) -> List<Text> {
  @intro + @items().flat_map(item => [item.name, item.description] + item.sizes) + @footer
}

// What the steps call a section, since it may have no name.
pub fn Section.title(self) -> Str {
  if @heading.name == "" { "No heading" } else { @heading.name }
}
