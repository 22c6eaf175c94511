// All that the owner has typed and chosen, which is what's saved. conversion.stet works out the
// page from it, and following.stet keeps it in step with her text.
import json { Json }
import ./choices { Choice }
import ./conversion { item_of }
import ./gifts { Gift, Notice }
import ./keeping { Kept, Unkept }
import ./output/layout { Theme }
import ./output/money { Currency, currency_in }
import ./pushing { Pushed, settle_pushed }
import ./reading/fields { Field }
import ./reading/notation { Notation }
import ./reading/outline { Entry, Outline, outline_of }
import ./reading/roles { Reading, Role, read_lines }
import ./reading/scans { Line }
import ./rules/marks { Mark }
import ./rules/menu { Price, Spot }
import ./rules/raise { Raise }

// A correction applies only while the field is still read as `was`. So if she retypes a price in
// her menu, an older correction can't hide the new one.
pub data Correction {
  spot: Spot,
  field: Field,
  was: Text,
  now: Text,
  // The old prices, if a raise was kept in this field and she's still to be told of that.
  raised_from: List<Price>? = none,
}

// The same, for what a symbol means.
pub data Explanation { was: Mark, now: Mark }

// What she typed over a row's new price. It counts only while the row is chosen. It outlasts a
// choice that a change to the text takes away, since that may come back, but not a fresh choice.
pub data NewPrice { spot: Spot, text: Text }

// A line that has been erased, and the position of the blank that it left.
pub data Emptied { at: Int, line: Line }

pub data Draft {
  lines: List<Line> = [],
  // Deleted lines that she had worked on, which get their work back if they're pasted in again.
  // The lines that were deleted with them are kept too.
  deleted: List<Line> = [],
  // If she erases a line and next types in its place, it's still the same line.
  emptied: Emptied? = none,
  // The line that she last typed in front of.
  pushed: Pushed? = none,
  next_id: Int = 1,
  roles: Map<Int, Role> = Map(),
  corrections: List<Correction> = [],
  // Symbols that she added, and that are no longer where she put them.
  strays: List<Gift> = [],
  explanations: List<Explanation> = [],
  raise: Raise = Raise {},
  // Choices for the raise whose prices aren't on the menu for now.
  paused: List<Choice> = [],
  new_prices: List<NewPrice> = [],
  kept: Kept? = none,
  // What Undo keeping puts back, until she makes any other change.
  unkept: Unkept? = none,
  theme: Theme = :trattoria,
  // With none, prices are written as they are in her text.
  currency: Currency? = none,
}

pub Draft is Json

pub fn Draft.text(self) -> Text { @lines.map(line => line.text).join("\n") }

pub fn Draft.page_currency(self) -> Currency { @currency else currency_in(@text()) }

pub fn Draft.reading(self) -> Reading { read_lines(@lines, @roles) }

pub fn Draft.outline(self) -> Outline { outline_of(@reading(), @corrections) }

// A symbol that's on something else now belongs there. One that's gone may yet turn up.
pub fn Draft.dismiss(edit self, notice: Notice) {
  settle_pushed(edit @pushed, [notice.gift.spot])
  @strays.retain(gift => gift != notice.gift)
  if notice.now_on is none { @strays.push(Gift { ..notice.gift, is_dismissed: true }) }
}

pub fn Draft.dismiss_by_hand(edit self, spot: Spot) {
  settle_pushed(edit @pushed, [spot])
  for edit correction in @corrections {
    if correction.spot == spot { correction.raised_from = none }
  }
}

// The ids of the lines that she has given a role, a correction or a choice for the raise.
pub fn Draft.lines_with_work(self) -> Set<Int> {
  spots = @corrections.map(it => it.spot) + @raise.chosen + @paused.map(it => it.spot)
  Set.of(@roles.keys() + spots.map(spot => spot.line))
}

pub fn Draft.correct(edit self, correction: Correction) {
  spec spot = correction.spot
  spec field = correction.field

  // The field says what she typed, and every other field says what it did before.
  claim @corrected(spot, field, correction.was) == correction.now
  claim every other: Correction {
    (other.spot == spot and other.field == field)
      or @corrected(other.spot, other.field, other.was)
        == (old self).corrected(other.spot, other.field, other.was)
  }

  settle_pushed(edit @pushed, [correction.spot])

  // Her text is no less out of date if she goes on to change a kept price in its field.
  raised_from = correction.raised_from
    else @corrections.first_where(
      it => it.spot == correction.spot and it.field == correction.field and it.was == correction.was
    )?.raised_from
  @corrections.retain(other => other.spot != correction.spot or other.field != correction.field)
  if correction.now != correction.was {
    @corrections.push(Correction { ..correction, raised_from })
  }

  // The correction that could have brought these back is gone.
  if correction.field == :symbols {
    @strays.retain(gift => gift.spot != correction.spot or not gift.is_dismissed)
  }
}

// What a field that was read as `was` says now.
pub fn Draft.corrected(self, spot: Spot, field: Field, was: Str) -> Text {
  corrected_by(@corrections, spot, field, was)
}

pub fn corrected_by(corrections: [Correction], spot: Spot, field: Field, was: Str) -> Text {
  corrections.first_where(it => it.spot == spot and it.field == field and it.was == was)?.now
    else was
}

pub fn Draft.explain(edit self, explanation: Explanation) {
  @explanations.retain(other => other.was.symbol != explanation.was.symbol)
  if explanation.now != explanation.was { @explanations.push(explanation) }
}

pub fn Draft.explained(self, was: Mark) -> Mark {
  @explanations.first_where(it => it.was == was)?.now else was
}

// Chooses prices for the raise, or takes them out of it.
pub fn Draft.choose(edit self, spots: [Spot], is_chosen: Bool) {
  claim every spot: Spot {
    @raise.chosen.has(spot) == if spots.has(spot) { is_chosen } else { old @raise.chosen.has(spot) }
  }

  // Choosing a row that's chosen already leaves its new price. Any other row starts with none.
  claim every spot: Spot {
    is_left = not spots.has(spot) or (is_chosen and old @raise.chosen.has(spot))
    @new_price(spot) == if is_left { (old self).new_price(spot) } else { "" }
  }

  settle_pushed(edit @pushed, spots)
  @new_prices.retain(it => not spots.has(it.spot) or (is_chosen and @raise.chosen.has(it.spot)))
  if not is_chosen and edit @pushed is some(pushed) {
    pushed.choices.retain(choice => not spots.has(choice.spot))
  }

  @paused.retain(choice => not spots.has(choice.spot))
  @raise.chosen.retain(spot => not spots.has(spot))
  if is_chosen { @raise.chosen.extend(spots) }
}

pub fn Draft.new_price(self, spot: Spot) -> Text {
  @new_prices.first_where(it => it.spot == spot)?.text else ""
}

pub fn Draft.set_new_price(edit self, spot: Spot, text: Str) {
  claim @new_price(spot) == if text.is_blank() { "" } else { text }
  claim every other: Spot {
    other == spot or @new_price(other) == (old self).new_price(other)
  }

  claim identical(self, Draft { ..old self, new_prices: @new_prices, pushed: @pushed })

  // So every other heading, dish and extra is just as it was, and is raised as it was.
  claim every entry: Entry {
    every notation: Notation {
      if item_of(entry, old self, notation) returns item {
        entry.spot == spot or item_of(entry, self, notation) == item
      }
    }
  }

  settle_pushed(edit @pushed, [spot])
  @new_prices.retain(it => it.spot != spot)
  if not text.is_blank() { @new_prices.push(NewPrice { spot, text }) }
}
