// Recognizes lines that the owner has split or joined, so that the work on them can stay.
import unicode
import ./matching { Moves, pair_up, unchanged_ends }
import ./reading/outline { Entry, Kind, Outline }
import ./reading/roles { Role }
import ./reading/scans { Line }

// A line that was split, or lines that were joined, at the position `at`. Spaces and punctuation
// may come or go with a break.
pub data Reflow { at: Size, was: List<Line>, now: List<Text> }

// Those that lead from `lines` towards `typed`. They're in order, and don't overlap.
pub fn reflows_to(typed: [Text], lines: [Line]) -> List<Reflow> {
  texts = lines.map(line => line.text)
  (at, end) = unchanged_ends(texts, typed)
  (was, now) = (texts[at..texts.size - end], typed[at..typed.size - end])
  if was.is_empty() or now.is_empty() { return [] }
  if min(was.size, now.size) == 1 and was.size != now.size {
    words = run_together(now)
    if words != "" and words == run_together(was) {
      return [Reflow { at, was: lines[at..lines.size - end], now }]
    }
  }

  reflows_among(now, lines[at..lines.size - end]).map(it => Reflow { ..it, at: at + it.at })
}

// Each line that's split in two, and each two that are joined, among the other changes in a paste.
fn reflows_among(typed: [Text], lines: [Line]) -> List<Reflow> {
  texts = lines.map(line => line.text)
  (old_texts, new_texts) = (Set.of(texts), Set.of(typed))
  var made = Map<(Text, Size), Size>()
  for at, text in typed {
    if old_texts.has(text) { continue }
    for size in 1..=2 {
      if words_at(typed, at, size) is some(words) { made[(words, size)] = at }
    }
  }

  var reflows = List<Reflow>(), done: Size = 0
  for at, text in texts {
    for (size, new_size) in [(1, 2), (2, 1)] {
      if at < done or new_texts.has(text) { continue }
      from = made.get((words_at(texts, at, size) else continue, new_size)) else continue
      reflows.push(Reflow { at, was: lines[at..at + size], now: typed[from..from + new_size] })
      done = at + size
    }
  }

  reflows
}

// The letters and digits of `size` lines from `at` on, if each of them has some.
fn words_at(texts: [Text], at: Size, size: Size) -> Text? {
  if size > texts.size - at { return none }
  parts = texts[at..at + size].map(text => run_together([text]))
  if parts.has("") { none } else { parts.join("") }
}

// Just the letters and digits.
fn run_together(texts: [Text]) -> Text {
  unicode.split_where(texts.join(""), c => not unicode.is_word_char(c)).join("")
}

// The texts of two `deleted` lines, if the line that `was` is those joined, and `now` differs from
// it only in spaces and punctuation.
pub fn joined_from(was: Text, now: Text, deleted: [Line]) -> List<Text>? {
  words = run_together([now])
  if words != run_together([was]) { return none }
  texts = deleted.map(line => line.text).filter(text => not text.is_blank())
  for at in 0..texts.size {
    if words_at(texts, at, 2) == words { return texts[at..at + 2] }
  }

  none
}

// The text with these reflows, and no other change.
pub fn reflowed(lines: [Line], reflows: [Reflow]) -> List<Text> {
  var texts = lines.map(line => line.text)
  for it in reverse reflows {
    texts = texts[..it.at] + it.now + texts[it.at + it.was.size..]
  }

  texts
}

// The lines that each reflow made, among the `lines` of that text.
pub fn made_by(reflows: [Reflow], lines: [Line]) -> List<List<Line>> {
  var made = List<List<Line>>(), added = 0
  for it in reflows {
    made.push(lines[it.at + added..it.at + added + it.now.size])
    added += it.now.size - it.was.size
  }

  made
}

// Each line that has work, with each text that it may have become.
pub fn Reflow.heirs(self, worked_on: Set<Int>) -> List<Line> {
  texts = @now.filter(text => not text.is_blank())
  @was
    .filter(line => worked_on.has(line.id) and not line.text.is_blank())
    .flat_map(line => texts.map(text => Line { ..line, text }))
}

// The role that she chose for its first line, if that has no name to go by. Such a line is no less
// left out, or a description, for being cut in pieces.
pub fn Reflow.shared_role(self, chosen: Map<Int, Role>) -> Role? {
  role = try chosen.get((try @was.first_where(line => not line.text.is_blank())).id)
  if role is :heading | :dish | :dish_extra | :section_extra { none } else { role }
}

// Whether a line whose role is `part` can be a piece of one whose role is `whole`.
pub fn is_part_of(part: Role, whole: Role) -> Bool {
  part == whole or (whole == :skip and part is :description | :sizes | :dish_extra)
}

// What a line is read as, if it has a name.
pub fn first_on(line: Line, outline: Outline) -> (Kind, Text)? {
  entry = try outline.entries.first_where(it => it.spot.line == line.id)
  (entry.kind, entry.fields.name)
}

// An extra goes by its name to whichever line it's on now. One whose name is cut, or runs into the
// next line, leaves its work where it is until that's undone. `lines` are those of `after`.
pub fn moves_in(reflows: [Reflow], before: Outline, after: Outline, lines: [Line]) -> Moves {
  var moves = Moves {}
  for index, made in made_by(reflows, lines) {
    (were, are) = (extras_on(reflows[index].was, before), extras_on(made, after))
    var sources = List<Size?>.filled(are.size, none)
    pair_up(edit sources, are.map(it => it.fields.name), were.map(it => it.fields.name))
    for at, source in sources {
      from = source else continue
      moves.spots[were[from].spot] = are[at].spot

      // Whatever was left at its new spot isn't its own.
      _ = moves.spots.get_or_insert(are[at].spot, none)
    }
  }

  moves
}

fn extras_on(lines: [Line], outline: Outline) -> List<Entry> {
  outline.entries.filter(it => it.spot.part > 0 and lines.any(line => line.id == it.spot.line))
}
