// Follows a line while the owner types in front of it, so that it has its work once she presses
// Enter. Until then the two are read as one line, which can disturb that work.
import ./choices { Choice, choices_in, follow_prices, prices_in }
import ./draft { Correction, Draft, NewPrice }
import ./gifts { Gift }
import ./matching { only_change }
import ./reading/scans { Line, texts_of }
import ./rules/menu { Spot }

// The line before she began, and what her typing could lose: the choices for the raise, and the
// work on the line's extras.
pub data Pushed {
  line: Line,
  choices: List<Choice>,
  corrections: List<Correction>,
  strays: List<Gift>,
  new_prices: List<NewPrice> = [],
}

fn Pushed.has_extra(self, spot: Spot) -> Bool { spot.line == @line.id and spot.part > 0 }

// Its choices, and those made since. The line's extras may have changed places meanwhile.
fn Pushed.choices_with(self, latest: [Choice]) -> List<Choice> {
  @choices + latest.filter(it => not @has_extra(it.spot) and not @choices.has(it))
}

// Whether this is the line, with or without something in front of it.
fn Pushed.ends(self, line: Line) -> Bool { line.id == @line.id and line.text.ends_with(@line.text) }

// The line's position, and what's left of it, if `typed` only parts it from what was in front.
pub fn Pushed.parting(self, lines: [Line], typed: [Text]) -> (Size, Text)? {
  at = try lines.find_where(line => @ends(line))
  added = typed.size - lines.size
  if added <= 0 or typed[at] == lines[at].text { return none }
  (texts, rest) = (texts_of(lines), typed[at + added])
  is_parted = rest.ends_with(@line.text)
    and texts[at].ends_with(rest)
    and typed[..at] == texts[..at]
    and typed[at + added + 1..] == texts[at + 1..]
  if is_parted { (at, rest) } else { none }
}

// Puts work aside as she starts to type in front of a line. Call it before the lines are replaced,
// with their `prices`. Returns whether the change is only to what's in front of a line.
pub fn follow_pushed(edit draft: Draft, typed: [Text], prices: Map<Spot, Text>) -> Bool {
  at = only_change(typed, texts_of(draft.lines)) else return false
  line = draft.lines[at]
  if draft.pushed is some(it) and it.line.id == line.id {
    if it.ends(line) and it.ends(Line { ..line, text: typed[at] }) {
      draft.pushed = Pushed { ..it, choices: it.choices_with(choices_in(draft, prices)) }
      return true
    }

    draft.pushed = none
  }

  if line.text.is_blank() or not typed[at].ends_with(line.text) { return false }
  var pushed = Pushed { line, choices: choices_in(draft, prices), corrections: [], strays: [] }
  pushed.corrections = draft.corrections.filter(it => pushed.has_extra(it.spot))
  pushed.strays = draft.strays.filter(gift => pushed.has_extra(gift.spot))
  pushed.new_prices = draft.new_prices.filter(it => pushed.has_extra(it.spot))
  draft.pushed = pushed
  true
}

// Puts the pushed line back as it was, and then each choice whose price is read as it was.
pub fn unpush(edit draft: Draft, at: Size, prices: Map<Spot, Text>) {
  pushed = draft.pushed.take() else panic("a line was pushed")
  (draft.raise.chosen, draft.paused) = ([], pushed.choices_with(choices_in(draft, prices)))
  draft.corrections =
    draft.corrections.filter(it => not pushed.has_extra(it.spot)) + pushed.corrections
  draft.strays = draft.strays.filter(gift => not pushed.has_extra(gift.spot)) + pushed.strays
  draft.new_prices =
    draft.new_prices.filter(it => not pushed.has_extra(it.spot)) + pushed.new_prices
  draft.lines[at] = pushed.line
  restored = prices_in(draft.outline())
  follow_prices(edit draft, restored, restored, Set())
}

// Enter mustn't bring back a choice that some other change has ended. That change took the prices
// from `before` to `after`.
pub fn drop_ended_choices(edit pushed: Pushed?, before: Map<Spot, Text>, after: Map<Spot, Text>) {
  if edit pushed is some(aside) {
    aside.choices.retain(
      it => it.spot.line == aside.line.id and before.get(it.spot) == after.get(it.spot)
    )
  }
}

// Work at these spots is newer than what was put aside, so if any is one of the line's extras,
// Enter no longer goes back.
pub fn settle_pushed(edit pushed: Pushed?, spots: [Spot]) {
  if pushed is some(aside) and spots.any(spot => aside.has_extra(spot)) { pushed = none }
}
