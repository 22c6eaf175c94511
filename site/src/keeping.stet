// Makes the raised prices the owner's own, in her text if they can go there and else in their
// fields.
import ./choices { Choice, prices_in }
import ./conversion { card_of, menu_of }
import ./draft { Correction, Draft }
import ./matching { Rewording }
import ./output/money { Currency, currency_in, money_for }
import ./output/page { page_of }
import ./pushing { Pushed }
import ./reading/fields { Fields }
import ./reading/outline { Outline, outline_of }
import ./reading/prices { read_asking, typed_prices }
import ./reading/roles { Role, roles_of }
import ./reading/scans { Line, scan }
import ./review { has_unused_price }
import ./rewriting { Rewrite, has_decimal_comma, rewrite_of, rewritten }
import ./rules/changes { Change, changes_on }
import ./rules/menu { Item, Menu, Price, Spot }
import ./rules/raise { Raise }
import ./rules/slips { Watch, tags_on, watches_for }

// What's remembered of the last raise that she kept.
pub data Kept {
  changes: List<Change>,
  watches: List<Watch>,
  // The latest for each line that any raise was kept in.
  rewordings: List<Rewording>,
}

pub fn set_dismissed(edit draft: Draft, watches: [Watch], is_dismissed: Bool) {
  if edit draft.kept is some(kept) {
    for edit watch in kept.watches {
      if watches.has(watch) { watch.is_dismissed = is_dismissed }
    }
  }
}

// The parts of a draft that keeping changes, as they were before.
pub data Unkept {
  lines: List<Line>,
  pushed: Pushed?,
  corrections: List<Correction>,
  chosen: List<Spot>,
  paused: List<Choice>,
  kept: Kept?,
}

// The prices at one spot, before and after the raise. `section` is its heading's spot.
pub data Repricing { spot: Spot, section: Spot, was: List<Price>, now: List<Price> }

// All that the raise would change, whether or not it's held. A heading's price counts only while a
// dish shares it, since otherwise the Raise step doesn't show that it's chosen.
pub fn repricings_in(menu: Menu, raise: Raise) -> List<Repricing> {
  menu.sections.flat_map(section => {
    heading = section.heading.spot
    section.items()
      .filter(item => item.spot != heading or not has_unused_price(section))
      .filter_map(item => repricing_of(item, heading, raise))
  })
}

fn repricing_of(item: Item, section: Spot, raise: Raise) -> Repricing? {
  :prices(was) = item.asking else return none
  now = was.map(price => raise.price_for(item.spot, price))
  if now == was { none } else { Repricing { spot: item.spot, section, was, now } }
}

// Returns false, and changes nothing, if that would change the diners' page. It would if a new
// price were too long to be read, even in its field.
pub fn keep_prices(edit draft: Draft) -> Bool {
  kept = with_new_prices(draft)
  if diners_page(kept) != diners_page(draft) { return false }
  draft = kept
  true
}

pub fn undo_keeping(edit draft: Draft) {
  Unkept { lines, pushed, corrections, chosen, paused, kept } = draft.unkept.take() else return
  raise = Raise { ..draft.raise, chosen }
  draft = Draft { ..draft, lines, pushed, corrections, raise, paused, kept }
}

// The whole of menu.html.
pub fn diners_page(draft: Draft) -> Text {
  card = card_of(draft.outline(), draft)
  page_of(card, draft.theme, money_for(card, currency_of(draft))).into_text()
}

fn currency_of(draft: Draft) -> Currency { draft.currency else currency_in(draft.text()) }

fn with_new_prices(draft: Draft) -> Draft {
  before = reading_of(draft)
  repricings = repricings_in(menu_of(before.outline, draft), draft.raise)

  // Another tab may have kept them already.
  if repricings.is_empty() { return draft }
  var writings = List<Writing>()
  add_harmless(edit writings, writings_for(repricings, draft, before.outline), draft, before)

  var kept = with_writings(draft, writings)
  for spot, typed in prices_in(kept.outline()) {
    repricing = repricings.first_where(it => it.spot == spot) else continue

    // Where the text has the new price, this drops any old correction that would now apply again.
    is_typed = read_asking(typed, before.outline.notation) == :prices(repricing.now)
    now = if is_typed { typed } else { typed_prices(repricing.now) }
    kept.correct(Correction { spot, field: :price, was: typed, now, raised_from: repricing.was })
  }

  (kept.raise.chosen, kept.paused, kept.pushed) = ([], [], none)
  card = card_of(before.outline, draft)
  changes = changes_on(card)
  kept.kept = Kept {
    changes,
    watches: watches_for(changes, tags_on(card)),
    rewordings: rewordings_to(kept.lines, draft),
  }

  Draft { lines, pushed, corrections, paused, .. } = draft
  kept.unkept = Unkept {
    lines,
    pushed,
    corrections,
    chosen: draft.raise.chosen,
    paused,
    kept: draft.kept,
  }

  kept
}

fn rewordings_to(lines: [Line], draft: Draft) -> List<Rewording> {
  var rewordings = copy (draft.kept?.rewordings else [])
  for at, line in draft.lines {
    if lines[at] == line { continue }
    rewordings.retain(it => it.line != line.id)
    rewordings.push(Rewording { line: line.id, was: line.text, now: lines[at].text })
  }

  rewordings
}

// A repricing, and the changes to the text that would make it.
data Writing { repricing: Repricing, rewrites: List<Rewrite> }

// The writings for the prices that she hasn't corrected. Namesakes are grouped, since "Chicken 12"
// twice can become "Chicken 13" twice, though either change alone makes both numbers part of names.
fn writings_for(repricings: [Repricing], draft: Draft, outline: Outline) -> List<List<Writing>> {
  prefers_comma = has_decimal_comma(scan(draft.lines, draft.roles), outline)
  var groups = Map<(Spot, Text), List<Writing>>()
  for entry in outline.entries {
    repricing = repricings.first_where(it => it.spot == entry.spot) else continue
    Fields { name, price, .. } = entry.fields
    if draft.corrected(entry.spot, :price, price) != price { continue }
    rewrites = entry.fields.amounts.filter_map(amount => {
      :amount(was) = amount.kind else return none
      :amount(now) = draft.raise.price_for(entry.spot, :amount(was)) else return none
      if now == was { none } else { rewrite_of(amount, now, prefers_comma) }
    })

    groups.get_or_insert((repricing.section, name.lower_ascii()), [])
      .push(Writing { repricing, rewrites })
  }

  groups.values()
}

fn with_writings(draft: Draft, writings: [Writing]) -> Draft {
  Draft { ..draft, lines: rewritten(draft.lines, writings.flat_map(it => it.rewrites)) }
}

// Adds the writings that change how nothing else is read. Reading is slow, so they're tried all
// together, and then by halves.
fn add_harmless(
  edit accepted: List<Writing>,
  groups: [List<Writing>],
  draft: Draft,
  before: Reading,
) {
  together = accepted + groups.flat_map(group => group)
  if is_harmless(together, draft, before) {
    accepted = together
  } else if groups.size > 1 {
    add_harmless(edit accepted, groups[..groups.size / 2], draft, before)
    add_harmless(edit accepted, groups[groups.size / 2..], draft, before)
  } else if groups is [group] and group.size > 1 {
    add_harmless(edit accepted, group.map(writing => [copy writing]), draft, before)
  }
}

data Reading { roles: List<Role>, outline: Outline }

fn reading_of(draft: Draft) -> Reading {
  scans = scan(draft.lines, draft.roles)
  roles = roles_of(scans, draft.roles)
  Reading { roles, outline: outline_of(scans, roles, draft.corrections) }
}

// Whether the writings are read as their new prices, and all else is read as it was.
fn is_harmless(writings: [Writing], draft: Draft, before: Reading) -> Bool {
  written = with_writings(draft, writings)
  if currency_of(written) != currency_of(draft) { return false }
  after = reading_of(written)
  (prices, spots) = (prices_in(after.outline), Set.of(writings.map(it => it.repricing.spot)))
  without_prices(after, spots) == without_prices(before, spots) and writings.all(it => {
    prices.get(it.repricing.spot) is some(price)
      and read_asking(price, after.outline.notation) == :prices(it.repricing.now)
  })
}

// Where the other prices stand on their lines doesn't matter either.
fn without_prices(take reading: Reading, spots: Set<Spot>) -> Reading {
  for edit entry in reading.outline.entries {
    entry.fields.amounts = []
    if spots.has(entry.spot) { entry.fields.price = "" }
  }

  reading
}
