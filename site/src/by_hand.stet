// The kept prices that are only in their fields, which the owner has to change in her text by hand.
import ./draft { Correction }
import ./output/money { Money }
import ./reading/outline { Outline }
import ./review { name_of }
import ./rules/menu { Menu, Price, Spot }

pub data ByHand { spot: Spot, name: Text, was: List<Price>, now: List<Price> }

// Each is listed while its correction applies, which is until she retypes the price.
pub fn to_change_by_hand(corrections: [Correction], outline: Outline, menu: Menu) -> List<ByHand> {
  raised = corrections.filter(it => it.raised_from is not none)
  menu.sections.flat_map(section => section.items().filter_map(item => {
    correction = try raised.first_where(it => it.spot == item.spot)
    entry = try outline.entries.first_where(it => it.spot == item.spot)
    :prices(now) = item.asking else return none
    if entry.fields.price != correction.was { return none }
    name = if item.spot == section.heading.spot {
      "the shared price of {section.title()}"
    } else {
      "{name_of(item)}{if section.heading.name == "" { "" } else { " ({section.heading.name})" }}"
    }

    ByHand { spot: item.spot, name, was: try correction.raised_from, now }
  }))
}

pub fn ByHand.text(self, money: Money) -> Text {
  (was, now) = (money.prices(@was), money.prices(@now))
  "In your text, change {@name} by hand, from {was} to {now}."
}
