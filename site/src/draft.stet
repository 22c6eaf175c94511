// All that the owner has typed and chosen. Everything else is worked out from this.
import json { Json }
import ./choices { Choice, Choices, prices_in }
import ./matching { sources_of }
import ./output/layout { Theme }
import ./output/money { Currency }
import ./reading/fields { Field }
import ./reading/outline { Outline, outline_of }
import ./reading/roles { Role, roles_of }
import ./reading/scans { Line, scan }
import ./rules/marks { Mark }
import ./rules/menu { Spot }
import ./rules/raise { Raise }

// A correction applies only while the field is still read as `was`. So if she retypes a price in
// her menu, an older correction can't hide the new one.
pub data Correction { spot: Spot, field: Field, was: Text, now: Text }

// The same, for what a symbol means.
pub data Explanation { was: Mark, now: Mark }

pub data Draft {
  lines: List<Line> = [],
  // Deleted lines that she had worked on, which get their work back if they're pasted in again.
  // The lines that were deleted with them are kept too.
  deleted: List<Line> = [],
  next_id: Int = 1,
  roles: Map<Int, Role> = Map(),
  corrections: List<Correction> = [],
  explanations: List<Explanation> = [],
  raise: Raise = Raise {},
  // Choices for the raise whose prices aren't on the menu for now.
  paused: List<Choice> = [],
  theme: Theme = :trattoria,
  // With none, prices are written as they are in her text.
  currency: Currency? = none,
}

pub Draft is Json

pub fn Draft.text(self) -> Text { @lines.map(line => line.text).join("\n") }

pub fn Draft.outline(self) -> Outline {
  scans = scan(@lines)
  outline_of(scans, roles_of(scans, @roles))
}

// Reading the menu is slow, so it's only done for a change that could disturb some work.
fn Draft.has_work_to_follow(self) -> Bool { not (@raise.chosen.is_empty() and @paused.is_empty()) }

pub fn Draft.retype(edit self, text: Str) {
  if not @has_work_to_follow() { return @replace_lines(text) }
  prices = @chosen_prices(@outline())
  @replace_lines(text)
  @follow_prices(prices, prices_in(@outline()))
}

pub fn Draft.choose_role(edit self, line: Int, role: Role) {
  if not @has_work_to_follow() {
    @roles[line] = role
    return
  }

  var prices = @chosen_prices(@outline())
  @roles[line] = role

  // Nothing was retyped, so a price that's now read in another way stays chosen.
  after = prices_in(@outline())
  for spot, price in after { prices[spot] = price }
  @follow_prices(prices, after)
}

// A draft that was saved before choices could be paused may have some on its deleted lines.
fn Draft.chosen_prices(self, outline: Outline) -> Map<Spot, Text> {
  var prices = prices_in(outline)
  if @raise.chosen.all(spot => prices.has(spot)) { return prices }
  for spot, price in prices_in(Draft { ..self, lines: @lines + @deleted }.outline()) {
    if not prices.has(spot) { prices[spot] = price }
  }

  prices
}

fn Draft.follow_prices(edit self, before: Map<Spot, Text>, after: Map<Spot, Text>) {
  choices = Choices { chosen: @raise.chosen, paused: @paused }.followed(before, after)
  (@raise.chosen, @paused) = (choices.chosen, choices.paused)
}

// A line that's unchanged keeps its id, and so the work that was done on it.
fn Draft.replace_lines(edit self, text: Str) {
  typed: List<Text> = text.split('\n').list().map(line => "{line}")
  earlier = @lines + @deleted
  sources = sources_of(typed, @lines.map(line => line.text), @deleted.map(line => line.text))

  var lines = List<Line>()
  for at, source in sources {
    lines.push(Line { id: source.map(from => earlier[from].id) else @next_id, text: typed[at] })
    if source is none { @next_id += 1 }
  }

  in_use = Set.of(lines.map(line => line.id))
  worked_on = @lines_with_work()
  worked = Set.of(earlier.filter(line => worked_on.has(line.id)).map(line => line.text))
  @deleted = worth_keeping(@lines, in_use, worked) + worth_keeping(@deleted, in_use, worked)
  @lines = lines
}

// Lines that are deleted together are all kept if one has work, or has a twin that does. The others
// show which twin it is.
fn worth_keeping(lines: [Line], in_use: Set<Int>, worked: Set<Text>) -> List<Line> {
  gone = lines.filter(line => not in_use.has(line.id))
  if gone.any(line => worked.has(line.text)) { gone } else { [] }
}

fn Draft.lines_with_work(self) -> Set<Int> {
  spots = @corrections.map(it => it.spot) + @raise.chosen + @paused.map(it => it.spot)
  Set.of(@roles.keys() + spots.map(spot => spot.line))
}

pub fn Draft.correct(edit self, correction: Correction) {
  spec spot = correction.spot
  spec field = correction.field

  // The field says what she typed, and every other field says what it did before.
  claim @corrected(spot, field, correction.was) == correction.now
  claim every other: Correction {
    (other.spot == spot and other.field == field)
      or @corrected(other.spot, other.field, other.was)
        == (old self).corrected(other.spot, other.field, other.was)
  }

  @corrections.retain(other => other.spot != correction.spot or other.field != correction.field)
  if correction.now != correction.was { @corrections.push(correction) }
}

// What a field that was read as `was` says now.
pub fn Draft.corrected(self, spot: Spot, field: Field, was: Str) -> Text {
  @corrections.first_where(it => it.spot == spot and it.field == field and it.was == was)?.now
    else was
}

pub fn Draft.explain(edit self, explanation: Explanation) {
  @explanations.retain(other => other.was.symbol != explanation.was.symbol)
  if explanation.now != explanation.was { @explanations.push(explanation) }
}

pub fn Draft.explained(self, was: Mark) -> Mark {
  @explanations.first_where(it => it.was == was)?.now else was
}

// Chooses prices for the raise, or takes them out of it.
pub fn Draft.choose(edit self, spots: [Spot], is_chosen: Bool) {
  claim every spot: Spot {
    @raise.chosen.has(spot) == if spots.has(spot) { is_chosen } else { old @raise.chosen.has(spot) }
  }

  @paused.retain(choice => not spots.has(choice.spot))
  @raise.chosen.retain(spot => not spots.has(spot))
  if is_chosen { @raise.chosen.extend(spots) }
}
