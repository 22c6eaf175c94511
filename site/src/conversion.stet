// The way from a draft to the diners' page. Each stage is one function:
//
//   read_lines    gives each typed line a role
//   outline_of    gathers the lines into headings, dishes and extras, whose fields are text
//   menu_of       applies the owner's corrections, and reads the fields
//   typed_legend  finds the symbols, and what her key says of them
//   card_from     applies her meanings and the raise, and leaves off what's held
//   menu_file     writes menu.html
//
// `diners_page` runs them all. work.stet runs the same ones, but keeps each result, so that a key
// that she presses reruns only the stages that it changes.
import ./draft { Draft }
import ./following { retype }
import ./output/money { Money, money_for }
import ./output/page { page_of }
import ./reading/dishes { read_symbols }
import ./reading/notation { Notation }
import ./reading/outline { Entry, Outline, title_spot }
import ./reading/prices { read_asking }
import ./reading/sizes { read_sizes }
import ./reading/tokens { tokens_of }
import ./rules/card { Card, publish }
import ./rules/marks { Mark }
import ./rules/menu { Dish, Item, Menu, Section }
import ./rules/raise { Raise }

// The whole of menu.html.
pub fn diners_page(draft: Draft) -> Text { menu_file(card_of(draft.outline(), draft), draft) }

pub fn card_of(outline: Outline, draft: Draft) -> Card {
  menu = menu_of(outline, draft)
  card_from(menu, typed_legend(outline, menu), draft)
}

// The card for a menu that nobody has corrected. Its lines' ids are their numbers.
pub fn card_for(text: Str, raise: Raise = Raise {}) -> Card {
  var draft = Draft {}
  retype(edit draft, text)
  draft.raise = raise
  card_of(draft.outline(), draft)
}

pub fn menu_of(outline: Outline, draft: Draft) -> Menu {
  var sections = List<Section>()
  for entry in outline.entries {
    item = item_of(entry, draft, outline.notation)
    if entry.kind == :heading {
      sections.push(Section { heading: item })
      continue
    }

    edit section = sections[sections.size - 1]
    match entry.kind {
      :dish => section.dishes.push(Dish { item })
      :dish_extra => section.dishes[section.dishes.size - 1].extras.push(item)
      else => section.extras.push(item)
    }
  }

  title = draft.corrected(title_spot, :name, outline.title)
  Menu { title: title.trim(), intro: outline.intro, sections, footer: outline.footer }
}

pub fn item_of(entry: Entry, draft: Draft, notation: Notation) -> Item {
  claim result.spot == entry.spot
  claim result.new_asking == read_asking(draft.new_price(entry.spot), notation)

  Entry { spot, fields, .. } = entry
  price = draft.corrected(spot, :price, fields.price)
  asking = read_asking(price, notation)
  doubt = if asking is :unreadable and price == fields.price { fields.doubt } else { none }

  // The sizes in "with rice sm 2 lg 3" go with its prices, if those are erased.
  sizes = draft.corrected(spot, :sizes, fields.sizes)
  are_sizes_erased = fields.doubt == :loose and price.is_blank() and sizes == fields.sizes
  Item {
    spot,
    name: draft.corrected(spot, :name, fields.name).trim(),
    description: draft.corrected(spot, :description, fields.description).trim(),
    symbols: read_symbols(draft.corrected(spot, :symbols, fields.symbols), notation),
    asking,
    doubt,
    sizes: if are_sizes_erased { [] } else { read_sizes(sizes) },
    new_asking: read_asking(draft.new_price(spot), notation),
  }
}

// Each symbol in the menu, with the meaning that its typed key gives it, if any.
pub fn typed_legend(outline: Outline, menu: Menu) -> List<Mark> {
  // What a symbol means is settled by the key alone, whatever the dishes' names and descriptions
  // say.
  claim every mark in result { mark == typed_mark(mark.symbol, outline.legend) }

  used = menu.items().flat_map(
    item => item.symbols + symbols_among_words("{item.name} {item.description}", outline.notation)
  )
  var symbols = List<Text>()
  for symbol in outline.legend.map(mark => mark.symbol) + used {
    if not symbols.has(symbol) { symbols.push(symbol) }
  }

  symbols.map(symbol => typed_mark(symbol, outline.legend))
}

// A symbol that the key explains in two ways keeps both, since either may be a warning. That's too
// unsure for a label, so it starts out as a footnote.
fn typed_mark(symbol: Str, key: [Mark]) -> Mark {
  claim result.symbol == symbol
  claim if (every mark in key { mark.symbol != symbol }) { result == Mark { symbol } }

  first = key.first_where(mark => mark.symbol == symbol) else return Mark { symbol }
  var meanings = List<Text>()
  for mark in key {
    is_new = not meanings.any(meaning => meaning.equals_no_case_ascii(mark.meaning))
    if mark.symbol == symbol and is_new { meanings.push(mark.meaning) }
  }

  if meanings.size == 1 { first } else { Mark { symbol, meaning: meanings.join(" or ") } }
}

// These stay in a name or a description as they were typed. They need explaining, but mark nothing.
pub fn symbols_among_words(text: Str, notation: Notation) -> List<Text> {
  tokens_of(text, notation)
    .flat_map(token => token.denied + if token.kind is :symbols(symbols) { symbols } else { [] })
}

// The `typed` marks, with any meanings that she has given them since.
pub fn legend_of(typed: [Mark], draft: Draft) -> List<Mark> {
  typed.map(mark => draft.explained(mark))
}

pub fn card_from(menu: Menu, typed: [Mark], draft: Draft) -> Card {
  publish(menu, legend_of(typed, draft), draft.raise)
}

pub fn money_of(card: Card, draft: Draft) -> Money { money_for(card, draft.page_currency()) }

pub fn menu_file(card: Card, draft: Draft) -> Text {
  page_of(card, draft.theme, money_of(card, draft)).into_text()
}
