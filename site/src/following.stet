// Keeps the owner's work with what it was done on, as she changes her text or a line's role.
//
// All that's known of a change is the new text. `retype` gets there by steps, in this order:
//
// 1. It takes back an earlier change, if this one shows that she was only halfway through. A line
//    is misread while she types in front of it (pushing.stet), and so are two that she has joined
//    with nothing between them (reflowing.stet). It then replays her keys in an order that misreads
//    nothing. This comes first, since the Enter that ends the typing would pass for a split.
// 2. It makes the splits and joins (reflowing.stet). In the next step their pieces would pass for
//    new lines.
// 3. It makes every other change, and knows each line by its text or its neighbors (line_ids.stet).
//
// Each step notes the prices and the added symbols while the old lines can still be read, replaces
// the lines, and then has `follow_work` compare the two readings.
import ./choices { Choice, follow_prices, known_prices, prices_in }
import ./conversion { menu_of }
import ./draft { Correction, Draft, NewPrice }
import ./gifts { gifts_in, holders_in, strays_among }
import ./line_ids { Replaced, replace_lines }
import ./matching { Moves, moves_between }
import ./pushing { drop_ended_choices, follow_pushed, settle_pushed, unpush }
import ./reading/outline { Outline }
import ./reading/roles { Role }
import ./reading/scans { texts_of }
import ./reflowing { Reflow, moves_in, reflow_lines, reflows_with_work, unjoined }
import ./rules/menu { Spot }

// Replaces the text, and keeps the work that was done on it wherever that still applies. A caller
// that has this draft's outline already can save reading it again.
pub fn retype(edit draft: Draft, text: Str, known: read Outline? = none) {
  typed: List<Text> = text.split('\n').list().map(line => "{line}")
  if draft.pushed?.parting(draft.lines, typed) is some((at, rest)) {
    unpush(edit draft, at, prices_in(known else draft.outline()))
    open_line_above(edit draft, at, rest)
    follow_edits(edit draft, typed)
  } else if unjoined(draft, typed) is some(apart) {
    // It's as if she had typed the dash before she joined the lines.
    follow_change(edit draft, apart, known: known)
    follow_change(edit draft, typed)
  } else {
    follow_change(edit draft, typed, known: known)
  }
}

// Does what Enter at the start of a line would. The line becomes `rest` first, since some of what
// she typed in front of it may be its own.
fn open_line_above(edit draft: Draft, at: Size, rest: Text) {
  var texts = texts_of(draft.lines)
  texts[at] = rest
  if rest != draft.lines[at].text { follow_edits(edit draft, texts) }
  texts.insert(at, "")
  follow_edits(edit draft, texts)
}

// Steps 2 and 3.
fn follow_change(edit draft: Draft, typed: [Text], known: read Outline? = none) {
  reflows = reflows_with_work(draft, typed)
  if reflows.is_empty() { return follow_edits(edit draft, typed, known: known) }
  follow_reflows(edit draft, reflows, known: known)
  if texts_of(draft.lines) != typed { follow_edits(edit draft, typed) }
}

fn follow_reflows(edit draft: Draft, reflows: [Reflow], known: read Outline? = none) {
  before = known else draft.outline()
  prices = known_prices(draft, before)
  draft.strays = gifts_in(draft, before)
  replaced = reflow_lines(edit draft, reflows, before)

  after = draft.outline()
  moves = moves_in(reflows, before, after, draft.lines)
  settle_pushed(edit draft.pushed, moves.spots.keys())
  follow_work(edit draft, prices, after, replaced, moves)
}

fn follow_edits(edit draft: Draft, typed: [Text], known: read Outline? = none) {
  if not has_work_to_follow(draft) {
    _ = follow_pushed(edit draft, typed, Map())
    _ = replace_lines(edit draft, typed)
    return
  }

  before = known else draft.outline()
  prices = known_prices(draft, before)
  is_pushing = follow_pushed(edit draft, typed, prices)
  draft.strays = gifts_in(draft, before)
  replaced = replace_lines(edit draft, typed)

  after = draft.outline()
  moves = moves_between(before, after)
  follow_work(edit draft, prices, after, replaced, moves, is_pushing: is_pushing)
}

// Reading the menu is slow, so it's only done for a change that could disturb some work.
fn has_work_to_follow(draft: Draft) -> Bool {
  not (draft.raise.chosen.is_empty() and draft.paused.is_empty() and draft.strays.is_empty())
    or draft.corrections.any(it => it.field == :symbols or it.spot.part > 0)
    or draft.pushed?.choices.is_empty() == false
}

// Brings the work up to date once the lines are replaced, and are read as `after`. `prices` are
// from before that. Every added symbol is among the strays, until it's seen here to be in place.
fn follow_work(
  edit draft: Draft,
  take prices: Map<Spot, Text>,
  after: Outline,
  take replaced: Replaced,
  moves: Moves,
  is_pushing: Bool = false,
) {
  // Prices and symbols are compared spot by spot, so each extra's have to be at its new spot first.
  follow_extras(edit draft, moves, edit prices)
  now = prices_in(after)
  follow_prices(edit draft, prices, now, replaced.maybe_retyped())
  draft.strays = strays_among(draft.strays, holders_in(menu_of(after, draft)))
  if not is_pushing { drop_ended_choices(edit draft.pushed, prices, now) }
}

// Where a symbol is kept once its extra has gone, and another has taken its spot.
const nowhere = Spot { line: 0, part: -1 }

fn follow_extras(edit draft: Draft, moves: Moves, edit prices: Map<Spot, Text>) {
  draft.corrections =
    draft.corrections.filter_map(it => Correction { ..it, spot: try moves.of(it.spot) })
  draft.raise.chosen = draft.raise.chosen.filter_map(spot => moves.of(spot))
  draft.paused = draft.paused.filter_map(it => Choice { ..it, spot: try moves.of(it.spot) })
  draft.new_prices =
    draft.new_prices.filter_map(it => NewPrice { ..it, spot: try moves.of(it.spot) })
  for edit gift in draft.strays { gift.spot = moves.of(gift.spot) else nowhere }
  for spot, price in replace(edit prices, Map()) {
    if moves.of(spot) is some(to) { prices[to] = price }
  }
}

// A line's role can change how it and the lines around it are read.
pub fn choose_role(edit draft: Draft, line: Int, role: Role) {
  if not has_work_to_follow(draft) {
    draft.roles[line] = role
    return
  }

  before = draft.outline()
  var prices = known_prices(draft, before)
  gifts = gifts_in(draft, before)
  draft.roles[line] = role

  // Nothing was retyped, so a price that's now read in another way stays chosen.
  after = draft.outline()
  for spot, price in prices_in(after) { prices[spot] = price }
  follow_prices(edit draft, prices, prices_in(after), Set())
  draft.strays = strays_among(gifts, holders_in(menu_of(after, draft)))
}
