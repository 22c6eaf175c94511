// Follows a line while the owner types in front of it, so that it has its work once she presses
// Enter. Until then the two are read as one line, which can disturb that work.
import ./choices { Choice }
import ./draft { Correction, NewPrice }
import ./gifts { Gift }
import ./reading/scans { Line }
import ./rules/menu { Spot }

// The line before she began, and what her typing could lose: the choices for the raise, and the
// work on the line's extras.
pub data Pushed {
  line: Line,
  choices: List<Choice>,
  corrections: List<Correction>,
  strays: List<Gift>,
  new_prices: List<NewPrice> = [],
}

pub fn Pushed.has_extra(self, spot: Spot) -> Bool { spot.line == @line.id and spot.part > 0 }

// Its choices, and those made since. The line's extras may have changed places meanwhile.
pub fn Pushed.choices_with(self, latest: [Choice]) -> List<Choice> {
  @choices + latest.filter(it => not @has_extra(it.spot) and not @choices.has(it))
}

// Whether this is the line, with or without something in front of it.
pub fn Pushed.ends(self, line: Line) -> Bool {
  line.id == @line.id and line.text.ends_with(@line.text)
}

// The line's position, and what's left of it, if `typed` only parts it from what was in front.
pub fn Pushed.parting(self, lines: [Line], typed: [Text]) -> (Size, Text)? {
  at = try lines.find_where(line => @ends(line))
  added = typed.size - lines.size
  if added <= 0 or typed[at] == lines[at].text { return none }
  (texts, rest) = (lines.map(line => line.text), typed[at + added])
  is_parted = rest.ends_with(@line.text)
    and texts[at].ends_with(rest)
    and typed[..at] == texts[..at]
    and typed[at + added + 1..] == texts[at + 1..]
  if is_parted { (at, rest) } else { none }
}
