// Recognizes a line that the owner has split, or lines that she has joined, so that the work on
// them can stay.
import unicode
import ./matching { Moves, pair_up, unchanged_ends }
import ./reading/outline { Entry, Kind, Outline }
import ./reading/roles { Role }
import ./reading/scans { Line }

// The lines from the position `at` on that `was` has are `now` broken elsewhere. One of the two has
// just one line.
pub data Reflow { at: Size, was: List<Line>, now: List<Text> }

// There's one if that's the whole change. Spaces and punctuation may come or go with a break.
pub fn reflow_to(typed: [Text], lines: [Line]) -> Reflow? {
  if typed.size == lines.size { return none }
  (at, end) = unchanged_ends(lines.map(line => line.text), typed)
  (was, now) = (lines[at..lines.size - end], typed[at..typed.size - end])
  if min(was.size, now.size) != 1 { return none }
  words = run_together(now)
  if words == "" or words != run_together(was.map(line => line.text)) { return none }
  Reflow { at, was, now }
}

// Just the letters and digits.
fn run_together(texts: [Text]) -> Text {
  unicode.split_where(texts.join(""), c => not unicode.is_word_char(c)).join("")
}

// The texts of two `deleted` lines, if the line that `was` is those joined, and `now` differs from
// it only in spaces and punctuation.
pub fn joined_from(was: Text, now: Text, deleted: [Line]) -> List<Text>? {
  words = run_together([now])
  if words != run_together([was]) { return none }
  texts = deleted.map(line => line.text).filter(text => run_together([text]) != "")
  for at in 1..texts.size {
    if run_together(texts[at - 1..=at]) == words { return texts[at - 1..=at] }
  }

  none
}

// What a line is read as, if it has a name.
pub fn first_on(line: Line, outline: Outline) -> (Kind, Text)? {
  entry = try outline.entries.first_where(it => it.spot.line == line.id)
  (entry.kind, entry.fields.name)
}

// A line with one of these roles has no name, so it's no less itself for being cut in pieces.
pub fn is_nameless(role: Role) -> Bool {
  role is not :heading | :dish | :dish_extra | :section_extra
}

// Whether a line whose role is `part` can be a piece of one whose role is `whole`.
pub fn is_part_of(part: Role, whole: Role) -> Bool {
  part == whole or (whole == :skip and part is :description | :sizes | :dish_extra)
}

// The lines that it made, among all the `lines` after it.
pub fn Reflow.made(self, lines: [Line]) -> List<Line> { lines[@at..@at + @now.size] }

// An extra goes by its name to whichever line it's on now. One whose name is cut, or runs into the
// next line, leaves its work where it is until that's undone. `lines` are those of `after`.
pub fn Reflow.moves(self, before: Outline, after: Outline, lines: [Line]) -> Moves {
  (were, are) = (extras_on(@was, before), extras_on(@made(lines), after))
  var moves = Moves {}, sources = List<Size?>.filled(are.size, none)
  pair_up(edit sources, are.map(it => it.fields.name), were.map(it => it.fields.name))
  for at, source in sources {
    from = source else continue
    moves.spots[were[from].spot] = are[at].spot

    // Whatever was left at its new spot isn't its own.
    _ = moves.spots.get_or_insert(are[at].spot, none)
  }

  moves
}

fn extras_on(lines: [Line], outline: Outline) -> List<Entry> {
  outline.entries.filter(it => it.spot.part > 0 and lines.any(line => line.id == it.spot.line))
}
