// Follows the symbols that the owner added in the steps, so that she's told if one goes astray.
import ./conversion { menu_of }
import ./draft { Correction, Draft }
import ./reading/dishes { read_symbols }
import ./reading/outline { Outline }
import ./rules/menu { Item, Menu, Spot }

// A heading, a dish or an extra. `under` is the name of its section, or of an extra's dish.
pub data Holder { spot: Spot, name: Text, under: Text, symbols: List<Text> }

pub fn holders_in(menu: Menu) -> List<Holder> {
  menu.sections.flat_map(section => {
    dishes = section.dishes.flat_map(dish => {
      extras = dish.extras.map(extra => holder_of(extra, dish.item.name))
      [holder_of(dish.item, section.title())] + extras
    })

    extras = section.extras.map(extra => holder_of(extra, section.title()))
    [holder_of(section.heading, "")] + dishes + extras
  })
}

fn holder_of(item: Item, under: Str) -> Holder {
  Holder { spot: item.spot, name: item.name, under, symbols: item.symbols }
}

// A symbol that she added, and what she gave it to. That's known by its name, and also by what it
// was `under` if something else had the same name.
pub data Gift { spot: Spot, symbol: Text, name: Text, under: Text?, is_dismissed: Bool = false }

fn gift_to(holder: Holder, symbol: Str, holders: [Holder]) -> Gift {
  claim result.spot == holder.spot and result.symbol == symbol and not result.is_dismissed
  claim result.is_for(holder)

  has_twin = holders.any(other => other.name == holder.name and other.spot != holder.spot)
  under: Text? = if has_twin and holder.under != "" { holder.under } else { none }
  Gift { spot: holder.spot, symbol, name: holder.name, under }
}

// Each symbol that she has added. One that hasn't strayed belongs to what's at its spot.
pub fn gifts_in(draft: Draft, outline: Outline) -> List<Gift> {
  if not draft.corrections.any(it => it.field == :symbols) { return draft.strays }
  holders = holders_in(menu_of(outline, draft))
  var gifts = copy draft.strays
  for Correction { spot, field, was, now, .. } in draft.corrections {
    if field != :symbols { continue }
    holder = holders.first_where(it => it.spot == spot) else continue
    for symbol in read_symbols(now, outline.notation) {
      has_strayed = draft.strays.any(it => it.spot == spot and it.symbol == symbol)
      if not (has_strayed or read_symbols(was, outline.notation).has(symbol)) {
        gifts.push(gift_to(holder, symbol, holders))
      }
    }
  }

  gifts
}

fn Gift.is_for(self, holder: Holder) -> Bool {
  claim result == (holder.name == @name and (@under is none or @under == holder.under))

  holder.name == @name and (@under is none or @under == holder.under)
}

// What has the symbol at the spot where it was given.
fn Gift.holder(self, holders: [Holder]) -> Holder? {
  holders.first_where(holder => holder.spot == @spot and holder.symbols.has(@symbol))
}

// It's also back where it was if the dish has a new line, and has the symbol there.
fn Gift.is_in_place(self, holders: [Holder]) -> Bool {
  if @holder(holders) is some(holder) { return @is_for(holder) }
  holders.any(holder => @is_for(holder))
    and holders.all(holder => not @is_for(holder) or holder.symbols.has(@symbol))
}

// The gifts that have to be remembered, since the menu no longer shows whose they were. One that
// she has dismissed stays so only until it turns up on something else.
pub fn strays_among(gifts: [Gift], holders: [Holder]) -> List<Gift> {
  gifts.filter_map(gift => match gift.holder(holders) {
    some(holder) if gift.is_for(holder) => none
    some(_) => Gift { ..gift, is_dismissed: false }
    none => Gift { ..gift, is_dismissed: gift.is_dismissed or gift.is_in_place(holders) }
  })
}

// A symbol that's now on something else, or else on nothing.
pub data Notice { gift: Gift, now_on: Holder? }

fn notices_for(gifts: [Gift], holders: [Holder]) -> List<Notice> {
  // There's no notice while what was given the symbol has it.
  claim every notice in result {
    gifts.has(notice.gift) and if notice.now_on is some(holder) { not notice.gift.is_for(holder) }
  }

  gifts
    .filter(gift => not gift.is_dismissed and not gift.is_in_place(holders))
    .map(gift => Notice { gift, now_on: gift.holder(holders) })
}

// She needs no telling about a line while she's leaving it out.
pub fn notices_in(draft: Draft, outline: Outline) -> List<Notice> {
  left_out = draft.lines.map(line => line.id).filter(id => draft.roles.get(id) == :skip)
  gifts = gifts_in(draft, outline).filter(gift => not left_out.has(gift.spot.line))
  if gifts.is_empty() { [] } else { notices_for(gifts, holders_in(menu_of(outline, draft))) }
}

// Whatever the menu becomes, the owner is told of a symbol unless what she gave it to still has it,
// or she has dismissed it and it's on nothing else.
pub proof fn none_goes_untold(gifts: [Gift], after: [Holder]) {
  spec notices = notices_for(strays_among(gifts, after), after)

  claim every gift in gifts {
    (any notice in notices { notice.gift == Gift { ..gift, is_dismissed: false } })
      or (any holder in after { gift.is_for(holder) and holder.symbols.has(gift.symbol) })
      or gift.is_dismissed
  }

  claim every gift in gifts {
    (any notice in notices { notice.gift == Gift { ..gift, is_dismissed: false } })
      or (any holder in after { holder.spot == gift.spot and gift.is_for(holder) })
      or every holder in after {
        holder.spot != gift.spot or not holder.symbols.has(gift.symbol)
      }
  }
}

pub fn Notice.text(self) -> Text {
  Gift { symbol, name, under, .. } = @gift
  given_to = label(name, under)
  holder = @now_on else return "{given_to}'s {symbol} is no longer on the menu."
  "The {symbol} given to {given_to} is now on {label(holder.name, under.map(_ => holder.under))}."
}

fn label(name: Str, under: Text?) -> Text {
  shown = if name == "" { "(no name)" } else { name }
  if under is some(owner) and owner != "" { "{shown} ({owner})" } else { shown }
}
