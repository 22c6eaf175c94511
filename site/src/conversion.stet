// Reads a draft's text, and applies the owner's corrections to make her menu and her key.
import ./draft { Draft }
import ./reading/dishes { read_symbols }
import ./reading/outline { Entry, Outline, outline_of, title_spot }
import ./reading/prices { read_asking }
import ./reading/roles { roles_of }
import ./reading/scans { scan }
import ./reading/sizes { read_sizes }
import ./reading/tokens { tokens_of }
import ./rules/card { Card, publish }
import ./rules/marks { Mark }
import ./rules/menu { Dish, Item, Menu, Section }
import ./rules/raise { Raise }

pub fn menu_of(outline: Outline, draft: Draft) -> Menu {
  var sections = List<Section>()
  for entry in outline.entries {
    item = item_of(entry, draft)
    if entry.kind == :heading {
      sections.push(Section { heading: item })
      continue
    }

    edit section = sections[sections.size - 1]
    match entry.kind {
      :dish => section.dishes.push(Dish { item })
      :dish_extra => section.dishes[section.dishes.size - 1].extras.push(item)
      else => section.extras.push(item)
    }
  }

  title = draft.corrected(title_spot, :name, outline.title)
  Menu { title: title.trim(), intro: outline.intro, sections, footer: outline.footer }
}

fn item_of(entry: Entry, draft: Draft) -> Item {
  Entry { spot, fields, .. } = entry
  Item {
    spot,
    name: draft.corrected(spot, :name, fields.name).trim(),
    description: draft.corrected(spot, :description, fields.description).trim(),
    symbols: read_symbols(draft.corrected(spot, :symbols, fields.symbols)),
    asking: read_asking(draft.corrected(spot, :price, fields.price)),
    sizes: read_sizes(draft.corrected(spot, :sizes, fields.sizes)),
  }
}

// Each symbol in the menu, with the meaning that its typed key gives it, if any.
pub fn typed_legend(outline: Outline, menu: Menu) -> List<Mark> {
  used = menu.items().flat_map(item => item.symbols + symbols_among_words(item))
  var legend = List<Mark>()
  for mark in outline.legend + used.map(symbol => Mark { symbol }) {
    if not legend.any(other => other.symbol == mark.symbol) { legend.push(mark) }
  }

  legend
}

// These stay in the description as they were typed. They need explaining, but mark nothing.
pub fn symbols_among_words(item: Item) -> List<Text> {
  tokens_of(item.description)
    .flat_map(token => if token.kind is :symbols(symbols) { symbols } else { [] })
}

// The card for a menu that nobody has corrected. Its lines' ids are their numbers.
pub fn card_for(text: Str, raise: Raise = Raise {}) -> Card {
  var draft = Draft {}
  draft.retype(text)
  scans = scan(draft.lines)
  outline = outline_of(scans, roles_of(scans, draft.roles))
  menu = menu_of(outline, draft)
  publish(menu, typed_legend(outline, menu), raise)
}
