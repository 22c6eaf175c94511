// Keeps each choice for the raise with the price that it was made for, while the text changes.
import ./draft { Draft }
import ./reading/outline { Outline }
import ./rules/menu { Spot }

// A spot that was chosen while its price was read as `price`, or while nothing was read there.
pub data Choice { spot: Spot, price: Text? }

// A choice is paused while its price isn't on the menu, as between a cut and a paste.
pub data Choices { chosen: List<Spot>, paused: List<Choice> }

pub fn prices_in(outline: Outline) -> Map<Spot, Text> {
  Map.of(outline.entries, entry => (entry.spot, entry.fields.price))
}

// The choices once the prices that were read as `before` are read as `after`. A price that
// changes on a line that's `maybe_retyped` loses its choice for good, even if it's changed back.
pub fn Choices.followed(
  self,
  before: Map<Spot, Text>,
  after: Map<Spot, Text>,
  maybe_retyped: Set<Int>,
) -> Choices {
  // No price is raised but the very one that was chosen.
  claim every spot in result.chosen {
    (@chosen.has(spot) and before.get(spot) == after.get(spot))
      or (not maybe_retyped.has(spot.line)
        and any choice in @paused { choice.spot == spot and choice.price == after.get(spot) })
  }

  claim every choice in result.paused {
    @paused.has(choice) or not maybe_retyped.has(choice.spot.line)
  }

  // A price that's still read as before stays chosen.
  claim every spot in @chosen {
    if before.has(spot) and before.get(spot) == after.get(spot) { result.chosen.has(spot) }
  }

  active = @chosen
    .map(spot => Choice { spot, price: before.get(spot) })
    .filter(
      it => not maybe_retyped.has(it.spot.line)
        or (it.price is not none and after.get(it.spot) == it.price)
    )
  waiting =
    @paused.filter(it => not maybe_retyped.has(it.spot.line) or after.get(it.spot) != it.price)
  made = active + waiting
  Choices {
    chosen: made.filter(it => after.get(it.spot) == it.price).map(it => it.spot),
    paused: made.filter(it => after.get(it.spot) != it.price),
  }
}

// How each price is read, whether or not it's chosen. A draft that was saved before choices could
// be paused may have some on its deleted lines, and then their prices are included.
pub fn known_prices(draft: Draft, outline: Outline) -> Map<Spot, Text> {
  var prices = prices_in(outline)
  if draft.raise.chosen.all(spot => prices.has(spot)) { return prices }
  for spot, price in prices_in(Draft { ..draft, lines: draft.lines + draft.deleted }.outline()) {
    if not prices.has(spot) { prices[spot] = price }
  }

  prices
}

// Each choice, paused or not, with the price that it was made for.
pub fn choices_in(draft: Draft, prices: Map<Spot, Text>) -> List<Choice> {
  draft.raise.chosen.map(spot => Choice { spot, price: prices.get(spot) }) + draft.paused
}

pub fn follow_prices(
  edit draft: Draft,
  before: Map<Spot, Text>,
  after: Map<Spot, Text>,
  maybe_retyped: Set<Int>,
) {
  choices = Choices { chosen: draft.raise.chosen, paused: draft.paused }.followed(
    before, after, maybe_retyped,
  )
  (draft.raise.chosen, draft.paused) = (choices.chosen, choices.paused)
}
