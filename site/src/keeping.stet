// Makes the raised prices the owner's own, in her text if they can go there and else in their
// fields.
import ./choices { Choice, prices_in }
import ./conversion { card_of, diners_page, menu_of }
import ./draft { Correction, Draft, NewPrice, corrected_by }
import ./matching { Rewording }
import ./pushing { Pushed }
import ./reading/prices { read_asking, typed_prices }
import ./reading/scans { Line, scan_lines }
import ./review { has_unused_price }
import ./rewriting { has_decimal_comma, raised_lines }
import ./rules/card { Card }
import ./rules/changes { Change, changes_on }
import ./rules/menu { Item, Menu, Price, Spot }
import ./rules/raise { Raise }
import ./rules/slips { Watch, tags_on, watches_for }
import ./trials { writable }

// What's remembered of the last raise that she kept.
pub data Kept {
  changes: List<Change>,
  watches: List<Watch>,
  // The latest for each line that any raise was kept in.
  rewordings: List<Rewording>,
}

pub fn set_dismissed(edit draft: Draft, watches: [Watch], is_dismissed: Bool) {
  if edit draft.kept is some(kept) {
    for edit watch in kept.watches {
      if watches.has(watch) { watch.is_dismissed = is_dismissed }
    }
  }
}

// The parts of a draft that keeping changes, as they were before.
pub data Unkept {
  lines: List<Line>,
  pushed: Pushed?,
  corrections: List<Correction>,
  chosen: List<Spot>,
  paused: List<Choice>,
  new_prices: List<NewPrice> = [],
  kept: Kept?,
}

// The prices at one spot, before and after the raise. `section` is its heading's spot.
pub data Repricing { spot: Spot, section: Spot, was: List<Price>, now: List<Price> }

// All that the raise would change, whether or not it's held. A heading's price counts only while a
// dish shares it, since otherwise the Raise step doesn't show that it's chosen.
pub fn repricings_in(menu: Menu, raise: Raise) -> List<Repricing> {
  claim every it in result { raise.chosen.has(it.spot) }

  menu.sections.flat_map(section => {
    heading = section.heading.spot
    section.items()
      .filter(item => item.spot != heading or not has_unused_price(section))
      .filter_map(item => repricing_of(item, heading, raise))
  })
}

fn repricing_of(item: Item, section: Spot, raise: Raise) -> Repricing? {
  claim if result is some(it) { raise.chosen.has(it.spot) }

  :prices(was) = item.asking else return none
  now = raise.prices_for(item.spot, was, item.new_asking)
  if now == was { none } else { Repricing { spot: item.spot, section, was, now } }
}

// Whether all that she has done is the same, but for her text, her choices with their new prices,
// and her price fields.
spec fn has_same_work(after: Draft, before: Draft) -> Bool {
  after.roles == before.roles
    and after.explanations == before.explanations
    and after.strays == before.strays
    and after.raise == Raise { ..before.raise, chosen: after.raise.chosen }
    and every it: Correction {
      it.field == :price
        or after.corrected(it.spot, it.field, it.was) == before.corrected(it.spot, it.field, it.was)
    }
}

// Returns false, and changes nothing, if that would change the diners' page. It would if a new
// price were too long to be read, even in its field.
pub fn keep_prices(edit draft: Draft) -> Bool {
  spec before = old draft

  claim diners_page(draft) == diners_page(before)
  claim has_same_work(draft, before)
  claim draft == before or (result and draft.raise.chosen.is_empty() and draft.paused.is_empty())
  claim draft == before or draft.new_prices.is_empty()
  claim draft == before or undone(draft) == Draft { ..before, unkept: none }

  // No line comes, goes or moves, and none changes unless a chosen price was read from it.
  claim draft.lines.size == before.lines.size and every at, line in before.lines {
    draft.lines[at].id == line.id
      and (draft.lines[at] == line or any entry in before.outline().entries {
        before.raise.chosen.has(entry.spot)
          and any amount in entry.fields.amounts { amount.origin.line == line.id }
      })
  }

  outline = draft.outline()
  repricings = repricings_in(menu_of(outline, draft), draft.raise)

  // Another tab may have kept them already.
  if repricings.is_empty() { return true }
  prefers_comma = has_decimal_comma(scan_lines(draft.lines, draft.roles), outline)
  spots = writable(repricings, draft, prefers_comma)
  in_text = repricings.filter(it => spots.has(it.spot))
  lines = raised_lines(draft.lines, outline, in_text, prefers_comma)
  kept = Draft {
    ..draft,
    lines,
    pushed: none,
    corrections: corrections_for(repricings, Draft { ..draft, lines }),
    raise: Raise { ..draft.raise, chosen: [] },
    paused: [],
    new_prices: [],
    kept: record_of(card_of(outline, draft), rewordings_to(lines, draft)),
    unkept: Unkept {
      lines: draft.lines,
      pushed: draft.pushed,
      corrections: draft.corrections,
      chosen: draft.raise.chosen,
      paused: draft.paused,
      new_prices: draft.new_prices,
      kept: draft.kept,
    },
  }

  if diners_page(kept) != diners_page(draft) { return false }
  draft = kept
  true
}

pub fn undone(take draft: Draft) -> Draft {
  Unkept { lines, pushed, corrections, chosen, paused, new_prices, kept } =
    draft.unkept else return draft
  raise = Raise { ..draft.raise, chosen }
  Draft { ..draft, lines, pushed, corrections, raise, paused, new_prices, kept, unkept: none }
}

// The corrections, once each new price that the text doesn't have is in its field.
fn corrections_for(repricings: [Repricing], written: Draft) -> List<Correction> {
  claim every it: Correction {
    it.field == :price
      or corrected_by(result, it.spot, it.field, it.was)
        == written.corrected(it.spot, it.field, it.was)
  }

  var draft = copy written
  outline = written.outline()
  for spot, typed in prices_in(outline) {
    repricing = repricings.first_where(it => it.spot == spot) else continue

    // Where the text has the new price, this drops any old correction that would now apply again.
    is_typed = read_asking(typed, outline.notation) == :prices(repricing.now)
    now = if is_typed { typed } else { typed_prices(repricing.now) }
    draft.correct(Correction { spot, field: :price, was: typed, now, raised_from: repricing.was })
  }

  draft.corrections
}

fn record_of(card: Card, rewordings: [Rewording]) -> Kept {
  changes = changes_on(card)
  Kept { changes, watches: watches_for(changes, tags_on(card)), rewordings }
}

fn rewordings_to(lines: [Line], draft: Draft) -> List<Rewording> {
  var rewordings = copy (draft.kept?.rewordings else [])
  for at, line in draft.lines {
    if lines[at] == line { continue }
    rewordings.retain(it => it.line != line.id)
    rewordings.push(Rewording { line: line.id, was: line.text, now: lines[at].text })
  }

  rewordings
}
