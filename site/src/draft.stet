// All that the owner has typed and chosen. Everything else is worked out from this.
import json { Json }
import ./output/layout { Theme }
import ./output/money { Currency }
import ./reading/fields { Field }
import ./reading/roles { Role }
import ./reading/scans { Line }
import ./rules/marks { Mark }
import ./rules/menu { Spot }
import ./rules/raise { Raise }

// A correction applies only while the field is still read as `was`. So if she retypes a price in
// her menu, an older correction can't hide the new one.
pub data Correction { spot: Spot, field: Field, was: Text, now: Text }

// The same, for what a symbol means.
pub data Explanation { was: Mark, now: Mark }

pub data Draft {
  lines: List<Line> = [],
  // Deleted lines that she had worked on, which get their work back if they're pasted in again.
  // Others with the same text are kept too, or one of them would take that work.
  deleted: List<Line> = [],
  next_id: Int = 1,
  roles: Map<Int, Role> = Map(),
  corrections: List<Correction> = [],
  explanations: List<Explanation> = [],
  raise: Raise = Raise {},
  theme: Theme = :trattoria,
  // With none, prices are written as they are in her text.
  currency: Currency? = none,
}

pub Draft is Json

pub fn Draft.text(self) -> Text { @lines.map(line => line.text).join("\n") }

// Replaces the text. A line that's unchanged keeps its id, and so the work that was done on it.
pub fn Draft.retype(edit self, text: Str) {
  typed = text.split('\n').list()
  (start, end) = unchanged_ends(@lines, typed)
  var spare = @lines[start..@lines.size - end] + @deleted
  var middle = List<Line>()
  for line in typed[start..typed.size - end] {
    if spare.find_where(other => other.text == line) is some(at) {
      middle.push(spare.remove(at))
    } else {
      middle.push(Line { id: @next_id, text: line })
      @next_id += 1
    }
  }

  @lines = @lines[..start] + middle + @lines[@lines.size - end..]
  worked = Set.of(spare.filter(line => @has_work(line.id)).map(line => line.text))
  @deleted = spare.filter(line => worked.has(line.text))
}

// How many lines are the same at the start, and then how many at the end.
fn unchanged_ends(lines: [Line], typed: [Str]) -> (Size, Size) {
  most = min(lines.size, typed.size)
  var start: Size = 0, end: Size = 0
  while start < most and lines[start].text == typed[start] { start += 1 }
  while start + end < most and lines[lines.size - 1 - end].text == typed[typed.size - 1 - end] {
    end += 1
  }

  (start, end)
}

fn Draft.has_work(self, id: Int) -> Bool {
  @roles.has(id)
    or @corrections.any(it => it.spot.line == id)
    or @raise.chosen.any(spot => spot.line == id)
}

pub fn Draft.correct(edit self, correction: Correction) {
  spec spot = correction.spot
  spec field = correction.field

  // The field says what she typed, and every other field says what it did before.
  claim @corrected(spot, field, correction.was) == correction.now
  claim every other: Correction {
    (other.spot == spot and other.field == field)
      or @corrected(other.spot, other.field, other.was)
        == (old self).corrected(other.spot, other.field, other.was)
  }

  @corrections.retain(other => other.spot != correction.spot or other.field != correction.field)
  if correction.now != correction.was { @corrections.push(correction) }
}

// What a field that was read as `was` says now.
pub fn Draft.corrected(self, spot: Spot, field: Field, was: Str) -> Text {
  @corrections.first_where(it => it.spot == spot and it.field == field and it.was == was)?.now
    else was
}

pub fn Draft.explain(edit self, explanation: Explanation) {
  @explanations.retain(other => other.was.symbol != explanation.was.symbol)
  if explanation.now != explanation.was { @explanations.push(explanation) }
}

pub fn Draft.explained(self, was: Mark) -> Mark {
  @explanations.first_where(it => it.was == was)?.now else was
}

// Chooses prices for the raise, or takes them out of it.
pub fn Draft.choose(edit self, spots: [Spot], is_chosen: Bool) {
  claim every spot: Spot {
    @raise.chosen.has(spot) == if spots.has(spot) { is_chosen } else { old @raise.chosen.has(spot) }
  }

  @raise.chosen.retain(spot => not spots.has(spot))
  if is_chosen { @raise.chosen.extend(spots) }
}
