// All that the owner has typed and chosen. Everything else is worked out from this.
import json { Json }
import ./choices { Choice, follow_prices, known_prices, prices_in }
import ./conversion { item_of, menu_of }
import ./gifts { Gift, Notice, gifts_in, holders_in, strays_among }
import ./keeping { Kept, Unkept }
import ./line_ids { Replaced, replace_lines }
import ./matching { Moves, moves_between, only_change }
import ./output/layout { Theme }
import ./output/money { Currency, currency_in }
import ./pushing { Pushed, drop_ended_choices, follow_pushed, settle_pushed, unpush }
import ./reading/fields { Field }
import ./reading/notation { Notation }
import ./reading/outline { Entry, Outline, outline_of }
import ./reading/roles { Reading, Role, read_lines }
import ./reading/scans { Line, texts_of }
import ./reflowing {
  Reflow, first_on, is_part_of, joined_from, made_by, moves_in, reflowed, reflows_to,
}
import ./rules/marks { Mark }
import ./rules/menu { Price, Spot }
import ./rules/raise { Raise }

// A correction applies only while the field is still read as `was`. So if she retypes a price in
// her menu, an older correction can't hide the new one.
pub data Correction {
  spot: Spot,
  field: Field,
  was: Text,
  now: Text,
  // The old prices, if a raise was kept in this field and she's still to be told of that.
  raised_from: List<Price>? = none,
}

// The same, for what a symbol means.
pub data Explanation { was: Mark, now: Mark }

// What she typed over a row's new price. It counts only while the row is chosen. It outlasts a
// choice that a change to the text takes away, since that may come back, but not a fresh choice.
pub data NewPrice { spot: Spot, text: Text }

// A line that has been erased, and the position of the blank that it left.
pub data Emptied { at: Int, line: Line }

pub data Draft {
  lines: List<Line> = [],
  // Deleted lines that she had worked on, which get their work back if they're pasted in again.
  // The lines that were deleted with them are kept too.
  deleted: List<Line> = [],
  // If she erases a line and next types in its place, it's still the same line.
  emptied: Emptied? = none,
  // The line that she last typed in front of.
  pushed: Pushed? = none,
  next_id: Int = 1,
  roles: Map<Int, Role> = Map(),
  corrections: List<Correction> = [],
  // Symbols that she added, and that are no longer where she put them.
  strays: List<Gift> = [],
  explanations: List<Explanation> = [],
  raise: Raise = Raise {},
  // Choices for the raise whose prices aren't on the menu for now.
  paused: List<Choice> = [],
  new_prices: List<NewPrice> = [],
  kept: Kept? = none,
  // What Undo keeping puts back, until she makes any other change.
  unkept: Unkept? = none,
  theme: Theme = :trattoria,
  // With none, prices are written as they are in her text.
  currency: Currency? = none,
}

pub Draft is Json

pub fn Draft.text(self) -> Text { @lines.map(line => line.text).join("\n") }

pub fn Draft.page_currency(self) -> Currency { @currency else currency_in(@text()) }

pub fn Draft.reading(self) -> Reading { read_lines(@lines, @roles) }

pub fn Draft.outline(self) -> Outline { outline_of(@reading(), @corrections) }

// Reading the menu is slow, so it's only done for a change that could disturb some work.
fn Draft.has_work_to_follow(self) -> Bool {
  not (@raise.chosen.is_empty() and @paused.is_empty() and @strays.is_empty())
    or @corrections.any(it => it.field == :symbols or it.spot.part > 0)
    or @pushed?.choices.is_empty() == false
}

// Replaces the text, and keeps the work that was done on it wherever that still applies. A caller
// that has this draft's outline already can save reading it again.
pub fn Draft.retype(edit self, text: Str, known: read Outline? = none) {
  typed: List<Text> = text.split('\n').list().map(line => "{line}")
  if @pushed is some(pushed) and pushed.parting(@lines, typed) is some((at, rest)) {
    // Go back, and do it as if she had pressed Enter first.
    unpush(edit self, at, prices_in(known else @outline()))
    var texts = texts_of(@lines)
    texts[at] = rest
    if rest != @lines[at].text { @follow_text(texts) }
    texts.insert(at, "")
    @follow_text(texts)
    @follow_text(typed)
  } else if @unjoined(typed) is some(texts) {
    // Go back, and do it as if she had typed the dash before she joined the lines.
    @follow_breaks(texts, known: known)
    @follow_breaks(typed)
  } else {
    @follow_breaks(typed, known: known)
  }
}

// Follows the lines with work that she has split or joined, and then any other change.
fn Draft.follow_breaks(edit self, typed: [Text], known: read Outline? = none) {
  worked_on = @lines_with_work()
  reflows = reflows_to(typed, @lines).filter(it => it.was.any(line => worked_on.has(line.id)))
  if reflows.is_empty() { return @follow_text(typed, known: known) }
  texts = reflowed(@lines, reflows)
  @follow_text(texts, known: known, reflows: reflows)
  if texts != typed { @follow_text(typed) }
}

// Joining "Pho" and "with beef" changes the dish's name until she parts the words. If that may be
// the change, this gives the text with the two lines apart again.
fn Draft.unjoined(self, typed: [Text]) -> List<Text>? {
  if @deleted.is_empty() { return none }
  at = try only_change(typed, texts_of(@lines))
  if @lines_with_work().has(@lines[at].id) { return none }
  typed[..at] + (try joined_from(@lines[at].text, typed[at], @deleted)) + typed[at + 1..]
}

// If there are `reflows`, they're the whole change.
fn Draft.follow_text(
  edit self,
  typed: [Text],
  known: read Outline? = none,
  reflows: [Reflow] = [],
) {
  if reflows.is_empty() and not @has_work_to_follow() {
    _ = follow_pushed(edit self, typed, Map())
    _ = replace_lines(edit self, typed)
    return
  }

  before = known else @outline()
  var prices = known_prices(self, before)
  is_pushing = follow_pushed(edit self, typed, prices)
  @strays = gifts_in(self, before)
  heirs = @heirs_in(reflows, typed, before)
  replaced = @hand_down(heirs, reflows, typed)

  after = @outline()
  moves = if reflows.is_empty() {
    moves_between(before, after)
  } else {
    moves_in(reflows, before, after, @lines)
  }

  if not reflows.is_empty() { settle_pushed(edit @pushed, moves.spots.keys()) }
  @follow_extras(moves, edit prices)
  now = prices_in(after)
  follow_prices(edit self, prices, now, replaced.maybe_retyped())
  @strays = strays_among(@strays, holders_in(menu_of(after, self)))
  if not is_pushing { drop_ended_choices(edit @pushed, prices, now) }
}

// The lines that keep their ids through the `reflows`, with their new texts. One that has a name
// has to be read under it still, so its heirs are tried in turn. Reading is slow, so each turn
// tries one for every reflow.
fn Draft.heirs_in(self, reflows: [Reflow], typed: [Text], before: Outline) -> List<Line> {
  worked_on = @lines_with_work()
  var heirs = List<Line>(), unsettled = List<List<Line>>()
  for reflow in reflows {
    lines = reflow.heirs(worked_on)
    if reflow.shared_role(@roles) is not none {
      heirs.push(lines[0])
    } else {
      unsettled.push(lines.filter(line => first_on(line, before) is not none))
    }
  }

  for turn in 0..(unsettled.map(lines => lines.size).max() else 0) {
    tries = unsettled.filter_map(lines => lines.get(turn))
    if tries.is_empty() { break }
    var tried = copy self
    heirs.extend(tries)
    _ = tried.hand_down(heirs, reflows, typed)
    after = tried.outline()
    missed = tries.filter(line => first_on(line, after) != first_on(line, before))
    heirs.retain(line => not missed.has(line))
    unsettled.retain(lines => lines.any(line => missed.has(line)))
  }

  heirs
}

// Replaces the lines, given what the `heirs` have become. A role such as "Leave out" goes to each
// piece of its line.
fn Draft.hand_down(edit self, heirs: [Line], reflows: [Reflow], typed: [Text]) -> Replaced {
  shared_roles = reflows.map(it => it.shared_role(@roles))
  @remember_roles(reflows)
  for edit line in @lines {
    line.text = heirs.first_where(it => it.id == line.id)?.text else continue
  }

  replaced = replace_lines(edit self, typed)
  for index, made in made_by(reflows, @lines) {
    role = shared_roles[index] else continue
    for line in made {
      if not line.text.is_blank() and is_part_of(@roles.get(line.id) else role, role) {
        @roles[line.id] = role
      }
    }
  }

  replaced
}

// A dish that's joined to a line such as one that's left out is given the role that it had, so that
// it isn't taken for a piece of that line if they're parted again. A real piece needs none.
fn Draft.remember_roles(edit self, reflows: [Reflow]) {
  joins = reflows.filter(it => it.was.size > 1 and it.shared_role(@roles) is not none)
  if joins.is_empty() { return }
  Reading { scans, roles } = @reading()
  for join in joins {
    whole = join.shared_role(@roles) else panic("it has one")
    for line in join.was.filter(it => not it.text.is_blank())[1..] {
      had = roles[scans.find_where(it => it.line.id == line.id) else continue]
      if is_part_of(had, whole) { _ = @roles.swap_remove(line.id) } else { @roles[line.id] = had }
    }
  }
}

// Where a symbol is kept once its extra has gone, and another has taken its spot.
const nowhere = Spot { line: 0, part: -1 }

fn Draft.follow_extras(edit self, moves: Moves, edit prices: Map<Spot, Text>) {
  @corrections = @corrections.filter_map(it => Correction { ..it, spot: try moves.of(it.spot) })
  @raise.chosen = @raise.chosen.filter_map(spot => moves.of(spot))
  @paused = @paused.filter_map(it => Choice { ..it, spot: try moves.of(it.spot) })
  @new_prices = @new_prices.filter_map(it => NewPrice { ..it, spot: try moves.of(it.spot) })
  for edit gift in @strays { gift.spot = moves.of(gift.spot) else nowhere }
  for spot, price in replace(edit prices, Map()) {
    if moves.of(spot) is some(to) { prices[to] = price }
  }
}

pub fn Draft.choose_role(edit self, line: Int, role: Role) {
  if not @has_work_to_follow() {
    @roles[line] = role
    return
  }

  before = @outline()
  var prices = known_prices(self, before)
  gifts = gifts_in(self, before)
  @roles[line] = role

  // Nothing was retyped, so a price that's now read in another way stays chosen.
  after = @outline()
  for spot, price in prices_in(after) { prices[spot] = price }
  follow_prices(edit self, prices, prices_in(after), Set())
  @strays = strays_among(gifts, holders_in(menu_of(after, self)))
}

// A symbol that's on something else now belongs there. One that's gone may yet turn up.
pub fn Draft.dismiss(edit self, notice: Notice) {
  settle_pushed(edit @pushed, [notice.gift.spot])
  @strays.retain(gift => gift != notice.gift)
  if notice.now_on is none { @strays.push(Gift { ..notice.gift, is_dismissed: true }) }
}

pub fn Draft.dismiss_by_hand(edit self, spot: Spot) {
  settle_pushed(edit @pushed, [spot])
  for edit correction in @corrections {
    if correction.spot == spot { correction.raised_from = none }
  }
}

pub fn Draft.lines_with_work(self) -> Set<Int> {
  spots = @corrections.map(it => it.spot) + @raise.chosen + @paused.map(it => it.spot)
  Set.of(@roles.keys() + spots.map(spot => spot.line))
}

pub fn Draft.correct(edit self, correction: Correction) {
  spec spot = correction.spot
  spec field = correction.field

  // The field says what she typed, and every other field says what it did before.
  claim @corrected(spot, field, correction.was) == correction.now
  claim every other: Correction {
    (other.spot == spot and other.field == field)
      or @corrected(other.spot, other.field, other.was)
        == (old self).corrected(other.spot, other.field, other.was)
  }

  settle_pushed(edit @pushed, [correction.spot])

  // Her text is no less out of date if she goes on to change a kept price in its field.
  raised_from = correction.raised_from
    else @corrections.first_where(
      it => it.spot == correction.spot and it.field == correction.field and it.was == correction.was
    )?.raised_from
  @corrections.retain(other => other.spot != correction.spot or other.field != correction.field)
  if correction.now != correction.was {
    @corrections.push(Correction { ..correction, raised_from })
  }

  // The correction that could have brought these back is gone.
  if correction.field == :symbols {
    @strays.retain(gift => gift.spot != correction.spot or not gift.is_dismissed)
  }
}

// What a field that was read as `was` says now.
pub fn Draft.corrected(self, spot: Spot, field: Field, was: Str) -> Text {
  corrected_by(@corrections, spot, field, was)
}

pub fn corrected_by(corrections: [Correction], spot: Spot, field: Field, was: Str) -> Text {
  corrections.first_where(it => it.spot == spot and it.field == field and it.was == was)?.now
    else was
}

pub fn Draft.explain(edit self, explanation: Explanation) {
  @explanations.retain(other => other.was.symbol != explanation.was.symbol)
  if explanation.now != explanation.was { @explanations.push(explanation) }
}

pub fn Draft.explained(self, was: Mark) -> Mark {
  @explanations.first_where(it => it.was == was)?.now else was
}

// Chooses prices for the raise, or takes them out of it.
pub fn Draft.choose(edit self, spots: [Spot], is_chosen: Bool) {
  claim every spot: Spot {
    @raise.chosen.has(spot) == if spots.has(spot) { is_chosen } else { old @raise.chosen.has(spot) }
  }

  // Choosing a row that's chosen already leaves its new price. Any other row starts with none.
  claim every spot: Spot {
    is_left = not spots.has(spot) or (is_chosen and old @raise.chosen.has(spot))
    @new_price(spot) == if is_left { (old self).new_price(spot) } else { "" }
  }

  settle_pushed(edit @pushed, spots)
  @new_prices.retain(it => not spots.has(it.spot) or (is_chosen and @raise.chosen.has(it.spot)))
  if not is_chosen and edit @pushed is some(pushed) {
    pushed.choices.retain(choice => not spots.has(choice.spot))
  }

  @paused.retain(choice => not spots.has(choice.spot))
  @raise.chosen.retain(spot => not spots.has(spot))
  if is_chosen { @raise.chosen.extend(spots) }
}

pub fn Draft.new_price(self, spot: Spot) -> Text {
  @new_prices.first_where(it => it.spot == spot)?.text else ""
}

pub fn Draft.set_new_price(edit self, spot: Spot, text: Str) {
  claim @new_price(spot) == if text.is_blank() { "" } else { text }
  claim every other: Spot {
    other == spot or @new_price(other) == (old self).new_price(other)
  }

  claim identical(self, Draft { ..old self, new_prices: @new_prices, pushed: @pushed })

  // So every other heading, dish and extra is just as it was, and is raised as it was.
  claim every entry: Entry {
    every notation: Notation {
      if item_of(entry, old self, notation) returns item {
        entry.spot == spot or item_of(entry, self, notation) == item
      }
    }
  }

  settle_pushed(edit @pushed, [spot])
  @new_prices.retain(it => it.spot != spot)
  if not text.is_blank() { @new_prices.push(NewPrice { spot, text }) }
}
